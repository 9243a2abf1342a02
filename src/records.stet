// The club's records, as they're saved.
import unicode
import server/store

pub type PartName = Text
  where not it.is_blank() and it.char_count() <= 40, "Enter a name of up to 40 characters."

pub data Part { name: PartName }

pub data PartIndexes { name: store.Index<Text> }

pub PartIndexes is store.Indexes<Text, Part> {
  fn add_keys(edit self, _id: Text, part: Part) { @name.add_unique(unicode.name_key(part.name)) }
}
