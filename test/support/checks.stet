// What the scripts in test/ share. It's in a subfolder, so it isn't run as a script itself.

pub data Missing { text: Text }

// Fails unless the text is somewhere in the whole.
pub fn need(whole: Str, text: Str) {
  if not whole.contains(text) { fail Missing { text } }
}
