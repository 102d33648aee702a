// A fragment can't know what its feature is called in the reader's two versions, so it may leave
// that to the guide.

pub const old_mark = `{old-name}`
pub const new_mark = `{new-name}`

pub data Names { old_name: Text, new_name: Text }

pub fn Names.both(name: Str) -> Names { Names { old_name: name, new_name: name } }

pub fn has_any(text: Str) -> Bool { text.contains(old_mark) or text.contains(new_mark) }

// Text that's about no feature has no names, and `project.parse` lets it have no placeholders.
pub fn fill(text: Str, names: Names?) -> Text {
  Names { old_name, new_name } = names else return text
  text.split_text(old_mark).map(part => part.replace(new_mark, new_name)).join(old_name)
}

// A name is never taken for a placeholder.
expect fill("{old_mark} {new_mark}", Names { old_name: new_mark, new_name: "y" }) == "{new_mark} y"
