// How long the sheet waits around Escape.
//
// A terminal sends Escape as one byte, and an arrow or Alt-x as that byte with more after it. So
// term_ui holds the byte back for 50 ms, which is the twentieth of a second in NOTES.md, and isn't
// ours to set. A key that comes in that time, or while the sheet is busy, is handed to the view
// together with the Escape, before any timer. Both of these waits follow from that.

// Inside a figure, an Escape with no key after it for this long wasn't Alt. The waiting is already
// done, so this only has to let the keys that came with the Escape go first, and any timer does.
pub const alt_wait = 1ms

// The byte has the screen drawn again at once, and the Escape itself arrives within this time of
// that. It has to be well above term_ui's 50 ms, and below the time it takes her to read a
// question.
pub const max_delay = 200ms
