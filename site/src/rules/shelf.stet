// The blends that have been saved. Only their settings are kept, and never their scores, so that
// every score on the leaderboard is worked out afresh on the same days.
import json { Json }
import unicode
import ./blend { Blend }

pub const longest_name = 40

pub data Saved { name: Text, blend: Blend }
pub Saved is Json

// A link is a saved blend's JSON. Its name, shares and switches all come back from that.
pub proof fn saved_reads_back(saved: Saved) {
  claim json.try_decode<Saved>(json.encode(saved)) == saved
}

pub type Shelf { pub readonly blends: List<Saved> = [] }
  where every later in 0..blends.size {
    every earlier in 0..later { blends[earlier].name != blends[later].name }
  }

pub Shelf is Json

pub proof fn shelf_reads_back(shelf: Shelf) {
  claim json.try_decode<Shelf>(json.encode(shelf)) == shelf
}

pub fn Shelf.new() -> Shelf { Shelf {} }

pub type Refusal = no_name | long_name | name_taken | already_saved(name: Text)

// Returns the name as it's kept.
pub fn Shelf.add(edit self, typed_name: Str, blend: Blend) -> Text {
  // Saving never replaces or disturbs another blend.
  claim if succeeds { @blends == old @blends + [Saved { name: result, blend }] }
  claim if fails { identical(self, old self) }

  // A new blend with a new name of 1 to 40 characters is always saved, under that name.
  spec wanted = unicode.trim(typed_name)
  spec is_new = every saved in old @blends {
    saved.blend != blend and not are_alike(saved.name, wanted)
  }

  claim succeeds == (is_new and not wanted.is_empty() and wanted.char_count() <= 40)
  claim if succeeds { result == wanted }

  name = unicode.trim(typed_name)
  if name.is_empty() { fail Refusal.no_name }
  if name.char_count() > longest_name { fail Refusal.long_name }
  if @name_of(blend) is some(other) { fail Refusal.already_saved(other) }
  if @has_name(name) { fail Refusal.name_taken }
  @blends.push(Saved { name, blend })
  name
}

// Puts back a deleted blend, and returns its name, which gets a number if it's been taken since.
pub fn Shelf.restore(edit self, deleted: Saved) -> Text {
  // It's only refused if it's there already, so it's never lost.
  claim any saved in @blends { saved.blend == deleted.blend }
  claim if succeeds {
    @blends == old @blends + [Saved { name: result, blend: deleted.blend }]
  }

  claim if fails { identical(self, old self) }

  if @name_of(deleted.blend) is some(other) { fail Refusal.already_saved(other) }
  var name = deleted.name, number = 1
  while @has_name(name) {
    number += 1
    ending = " ({number})"
    name = deleted.name.first_chars(longest_name - ending.size) + ending
  }

  @blends.push(Saved { name, blend: deleted.blend })
  name
}

fn Shelf.has_name(self, name: Str) -> Bool {
  claim result or every saved in @blends { saved.name != name }

  @blends.any(saved => are_alike(saved.name, name))
}

fn are_alike(a: Str, b: Str) -> Bool { a == b or unicode.name_key(a) == unicode.name_key(b) }

pub fn Shelf.name_of(self, blend: Blend) -> Text? {
  @blends.first_where(saved => saved.blend == blend)?.name
}

pub fn Shelf.remove(edit self, unwanted: Saved) {
  claim @blends == (old @blends).filter(saved => saved != unwanted)

  @blends.retain(saved => saved != unwanted)
}
