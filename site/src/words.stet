// What the page calls things.
import ./catalog { WindowId }
import ./logic/glass { Blend }

pub fn capitalized(text: Str) -> Text { text[..1].upper_ascii() + text[1..] }

pub fn window_title(id: WindowId) -> Text { "{capitalized(id.frame.name)} {id.number}" }

pub fn patch_letter(index: Size) -> Text { "ABCDEFGHIJKLMNOPQRSTUVWXYZ"[index..index + 1] }

pub fn recipe(blend: Blend) -> Text { "{blend.first.name} + {blend.second.name}" }
