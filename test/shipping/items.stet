// The items that a shipped program ranks. `release_with`, in helpers.sh, replaces this file.

pub type Item = Text

pub const items: List<Item> = ["A", "B", "C"]
