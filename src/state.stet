// What the server saves. Rows are held in memory, and each change is synced to a log on disk before
// the reply is sent.
import unicode
import server/members
import server/saved_state
import server/store
import ./roles { Role }

// A form shows the message that follows each `where`.
pub type UserName = Text
  where not it.is_blank() and it.char_count() <= 100, "Enter a name of up to 100 characters."

// Scenes and stories hold a fact's id, so that it can be reworded without changing them.
pub type FactId = Text

pub type Wording = Text
  where not it.is_blank() and it.char_count() <= 120, "State the fact in up to 120 characters."

// Something that may have happened in a story, such as "Mara has drowned". A reader is shown the
// facts of her own story, apart from those that are secret.
pub data Fact { wording: Wording, is_secret: Bool }

// No two facts read alike, or authors couldn't tell which one a scene means.
pub data FactIndexes { wording: store.Index<Text> }

pub FactIndexes is store.Indexes<FactId, Fact> {
  fn add_keys(edit self, _id: FactId, saved: Fact) {
    @wording.add_unique(wording_key(saved.wording))
  }
}

// Two wordings read alike if they differ only in their capitals and spaces.
pub fn wording_key(wording: Str) -> Text {
  unicode.name_key(wording.split(' ').list().filter(word => not word.is_empty()).join(" "))
}

pub type State {
  // By user id. Show these to others, and not email addresses.
  pub names: store.Table<Text, UserName> = store.Table(),
  pub facts: store.Table<FactId, Fact, store.InMemory, FactIndexes> = store.Table(),
}

pub State is store.Tables

pub const database = saved_state.Database<State>.new()

// Users sign in with an email address that they've shown is theirs. Their session is in a cookie.
pub const store_options: saved_state.Options = saved_state.Options {
  members: members.Options {
    token_transport: :cookie,
    names: :confirmed_emails,
    top_role: Role.editor.rank(),  // so that an editor who leaves can be removed by another
  },
}

pub State is saved_state.Stored {
  keeps_members = true
  keeps_jobs = true
  staff_role = Role.author.rank()  // The lowest rank for an export that takes `Staff`.

  // This runs after every change, whichever mutation, job or sign-up made it. If a rule is broken,
  // nothing is saved. Each `proved require` has `stet prove` show that no change can break one.
  fn rules(before: State, after: State, edit tx: saved_state.Tx) {
    State { names, facts } = after  // A new table won't compile until it's listed here.
    (is_author, is_editor) = (tx.role >= Role.author.rank(), tx.role >= Role.editor.rank())

    only_own_name = names.all_changes(before.names, (member_id, _, _) => member_id == tx.user_id)
    tx.guard_rule("only an editor can set someone else's name", only_own_name or is_editor)

    facts_by_authors = facts.all_changes(before.facts, (_, _, _) => is_author)
    kept_facts = tx.keeps_rule("only authors add or change facts", facts_by_authors)
    proved require kept_facts
  }
}
