// The processor's words. Each has a tag of 4 bits and a payload of 32.

pub const tag_count = 16

pub type Tag = u8 where it < tag_count

// The hardware only knows these two tags. The others mean whatever the handlers make of them.
pub const small_tag: Tag = 0
pub const record_tag: Tag = 1

pub data Word { tag: Tag, payload: i32 }

Word is Shown {
  fn text(self) -> Text {
    if @tag == small_tag { "{@payload}" } else { "{@tag}:{@payload}" }
  }
}

pub fn Word.small(value: i32) -> Word { Word { tag: small_tag, payload: value } }

// The small integer 1 for true, and 0 for false.
pub fn Word.flag(is_set: Bool) -> Word {
  Word.small(if is_set { 1 } else { 0 })
}

// Only the small integer 0 is false to a conditional jump.
pub fn Word.is_true(self) -> Bool { @tag != small_tag or @payload != 0 }
