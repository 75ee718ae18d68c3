// The serial's title and introduction, which anyone may read.
import calls { Edit }
import server/backend { Staff, User }
import ./access
import ./state { State }

pub type Title = Text
  where not it.is_blank() and it.char_count() <= 80, "Give it a title of up to 80 characters."

pub type Introduction = Text where it.char_count() <= 1_000, "Keep this to 1,000 characters."

pub data TitlePage { title: Title, introduction: Introduction }

fn TitlePage.new(db: State) -> TitlePage {
  TitlePage { title: db.title, introduction: db.introduction }
}

export query title_page(_: User?, db: State) -> TitlePage by anyone { TitlePage(db) }

export mutation update(staff: Staff, edit db: State, change: Edit<TitlePage>) -> TitlePage {
  // An edit is only saved over the title page that its form began with, and it's saved whole.
  claim if succeeds {
    change.over(TitlePage { title: old db.title, introduction: old db.introduction }) == result
      and TitlePage { title: db.title, introduction: db.introduction } == result
  }

  access.check_editor(staff)
  edited = change.over(TitlePage(db))
  (db.title, db.introduction) = (edited.title, edited.introduction)
  edited
}

// The same as `title_page`, but it refuses anyone who couldn't save an edit.
export query to_edit(staff: Staff, db: State) -> TitlePage {
  access.check_editor(staff)
  TitlePage(db)
}
