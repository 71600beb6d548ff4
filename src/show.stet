// The words that a show is described in.

// What a performer, a place, a costume, a scene, a duty or a night is called at the console.
pub type Name = Text where is_name(it)

fn is_name(text: Str) -> Bool {
  1 <= text.size <= 32 and text.bytes.all(byte => byte is 'a'..='z' | '0'..='9' | '-')
}
