// People's names: how they're saved, compared, given and shown. They're kept apart so that nobody
// passes for someone else in the logbook.
import error
import unicode
import server/store
import ./state { State }

// A form shows the message that follows each `where`.
pub type UserName = Text
  where not it.is_blank() and it.char_count() <= 100, "Enter a name of up to 100 characters."

// The key isn't unique, since people who shared a name before names were compared still do.
pub data NameIndexes { key: store.Index<Text> }

pub NameIndexes is store.Indexes<Text, UserName> {
  fn add_keys(edit self, _user_id: Text, name: UserName) { @key.add(key_of(name)) }
}

// ## Comparing

// Two names count as the same if this gives the same text for both.
pub fn key_of(name: Str) -> Text {
  folded = unicode.name_key(unicode.split_where(name, is_unseen).join(""))

  // Turkish pairs its capitals as I with ı and İ with i, which folding doesn't know.
  folded.replace("ı", "i").replace("i\u{307}", "i")
}

fn is_unseen(char: Char) -> Bool {
  char.is_space()
    or unicode.is_default_ignorable(char)
    or unicode.category(char) is :control | :format
    // Unicode calls these symbols, though they're drawn blank.
    or char is '\u{2800}' | '\u{fffc}' | '\u{1d159}'
}

// The rules and `give` both use this count, so only its claim would notice a mistake in the index.
pub fn people_called(db: State, name: Str) -> Int {
  spec holders = db.names.contents().filter((_, it) => key_of(it) == key_of(name))
  claim result == min(holders.size(), 1 << 50)

  db.names.count_by(it => it.key, key_of(name))
}

// ## Giving

// This isn't part of UserName, since a name that was saved earlier may not pass.
pub fn check_is_visible(name: Str) {
  if key_of(name).is_empty() { fail refusal("Enter a name that can be seen.") }
}

// Names someone who is signing up or being invited. They may keep a name that they already have,
// even one that they've shared since before names were compared.
pub fn give(edit db: State, user_id: Str, name: UserName) {
  spec is_theirs = (old db).names.row(user_id) is some(was) and key_of(was) == key_of(name)
  claim succeeds
    == (not key_of(name).is_empty() and (is_theirs or people_called(old db, name) == 0))
  claim if succeeds {
    db.names.row(user_id) == name
      and db.names.differs_only_at((old db).names, user_id)
      and identical(db, State { ..old db, names: db.names })
  }

  check_is_visible(name)
  is_kept = db.names.get(user_id) is some(earlier) and key_of(earlier) == key_of(name)
  if not is_kept and people_called(db, name) > 0 {
    fail refusal("That name is taken. Try adding a surname or an initial.")
  }

  db.names.put(user_id, name)
}

// A sign-up's transaction can only fail with an Error. The page shows this one at the Name field.
fn refusal(take reason: error.Sentence) -> error.Error {
  error.with_field(error.bad_request(reason), "name")
}

// ## Showing

// A name is shown inside other people's sentences, where one of Unicode's direction controls would
// have the words and figures after it drawn backward. So those are left out.
pub fn name_of(db: State, user_id: Str) -> Text {
  saved = db.names.get(user_id) else return ""
  unicode.split_where(saved, is_direction_control).join("")
}

fn is_direction_control(char: Char) -> Bool {
  char is '\u{61c}' | '\u{200e}' | '\u{200f}' | '\u{202a}'..='\u{202e}' | '\u{2066}'..='\u{2069}'
}
