// Moving one object into old space.

import ./space { Space }
import ./word { Address, Header }

// A promotion that's in flight: it holds room in old space, but nothing points there yet. It can't
// be dropped or copied, and only `commit` and `undo` end it, so no code can leave one half done.
pub unique type Promotion {
  object: Address,
  header: Header,
  target: Address,
  // The words that were reserved and copied. It's fewer than the object's if old space ran out.
  copied: Size,
} must finish

// Reserves room for an object and copies it, as far as old space lasts.
pub fn Promotion.begin(
  edit words: [u64],
  edit old_space: Space,
  object: Address,
  header: Header,
) -> Promotion {
  copied = min(header.words(), old_space.free())
  target = old_space.reserve(copied)
  words.copy_items(object, target, copied)
  Promotion { object, header, target, copied }
}

pub fn Promotion.is_whole(self) -> Bool { @copied == @header.words() }

// Installs the forwarding pointer, and returns the object's new address.
pub fn Promotion.commit(take self, edit words: [u64]) -> Address {
  proved require @is_whole()
  claim word.is_forwarding(words[@object]) and word.target_of(words[@object]) == @target
  claim result == @target

  Promotion { object, header, target, .. } = take self
  words[target] = header.pack()
  words[object] = word.forwarding_to(target)
  target
}

// Wipes the copy, and gives its room back. The object itself hasn't been touched.
pub fn Promotion.undo(take self, edit words: [u64], edit old_space: Space) {
  // Only the latest reservation can be given back.
  proved require old_space.top == @target + @copied
  claim old_space.top == @target
  claim every address in @target..@target + @copied { words[address] == word.nil }

  Promotion { target, copied, .. } = take self
  words[target..target + copied].fill(word.nil)
  old_space.release(copied)
}
