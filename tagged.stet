// An emulator for an invented processor that checks type tags in hardware.

pub module

import ./core/word

pub type Tag = word.Tag
pub type Word = word.Word

pub const small_tag: word.Tag = word.small_tag
pub const record_tag: word.Tag = word.record_tag
