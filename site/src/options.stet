// The choices along the top of the page, which are remembered between visits.
import json { Json }
import storage

data Options {
  is_slow: Bool = false,
  shows_tips: Bool = false,
  has_sound: Bool = true,
  is_watched: Bool = false,
}

// Players' browsers already have Slow under this key.
Options is Json { is_slow as "is_gentle" }

live saved = storage.slot("options", Options {})

pub live is_slow = @saved.value.is_slow
pub live shows_tips = @saved.value.shows_tips
pub live has_sound = @saved.value.has_sound
pub live is_watched = @saved.value.is_watched

pub fn toggle_slow() { @saved.change(it => it.is_slow = not it.is_slow) }
pub fn toggle_tips() { @saved.change(it => it.shows_tips = not it.shows_tips) }
pub fn toggle_sound() { @saved.change(it => it.has_sound = not it.has_sound) }
pub fn toggle_watched() { @saved.change(it => it.is_watched = not it.is_watched) }

pub fn read_again() { @saved.read_again() }
