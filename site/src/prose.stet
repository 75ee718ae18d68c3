// Turns what an author types into paragraphs. Each line is one, *asterisks* make italics, and a
// line such as *** is a break.
import unicode

pub data Run { text: Text, is_italic: Bool = false }
pub type Block = paragraph(List<Run>) | pause

pub fn blocks(text: Str) -> List<Block> {
  lines = text.lines().map(line => Text(unicode.trim(line))).filter(line => not line.is_empty())
  lines.map(line => if line.replace(" ", "") == "***" {
    Block.pause
  } else {
    :paragraph(runs(line))
  })
}

// An asterisk is left as it is unless it has a partner, with something between them. So are
// several in a row, which blank out a name or a word.
fn runs(line: Str) -> List<Run> {
  var found = List<Run>(), done = 0, opening: Size? = none
  for at in 0..line.size {
    if line[at] != '*' or line.bytes.get(at - 1) == '*' or line.bytes.get(at + 1) == '*' {
      continue
    }

    if opening is some(start) and not line[start + 1..at].is_blank() {
      found.push(Run { text: line[done..start] })
      found.push(Run { text: line[start + 1..at], is_italic: true })
      (done, opening) = (at + 1, none)
    } else {
      opening = at
    }
  }

  found.push(Run { text: line[done..] })
  found.filter(run => not run.text.is_empty())
}

pub view Prose(text: Str, ...div) {
  <div class="prose" ...>
    for i, block in blocks(text) key i {
      match block {
        :pause => <hr/>
        :paragraph(pieces) => <p>
          for j, run in pieces key j {
            if run.is_italic { <em>{run.text}</em> } else { {run.text} }
          }
        </p>
      }
    }
  </div>
}

test "lines become paragraphs, with italics and breaks" {
  opening: Block = :paragraph([Run { text: "The " }, Run { text: "Heron", is_italic: true }])
  closing: Block = :paragraph([Run { text: "2 * 3" }])
  expect blocks("The *Heron*\r\n\n  * * *\n2 * 3\n") == [opening, :pause, closing]
  expect blocks(" \n").is_empty()
}

test "a name or a word that's blanked out with asterisks is shown as it was typed" {
  line = each("The Countess of *** came.", "D**n the tide.", "*****")
  expect blocks(line) == [:paragraph([Run { text: line }])]
}

type Keystroke = letter | space | asterisk

test "a paragraph loses only the asterisks around its italics" (keys: List<Keystroke>) {
  typed = keys.map(key => Text(["é", " ", "*"][Int(key)])).join("")
  shown = runs(typed)
  expect shown.map(run => if run.is_italic { "*{run.text}*" } else { run.text }).join("") == typed
  expect not shown.any(run => run.is_italic and run.text.is_blank())
  expect shown.sum(run => run.text.split_text("**").size - 1) == typed.split_text("**").size - 1
}
