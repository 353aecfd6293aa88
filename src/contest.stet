// What's stored about a contest, and about each vendor in it.
import error
import ./boxes { MinOverlap }
import ./ladder { EntryNumber, Standing, Step }

pub type Title = Text where not it.is_blank() and it.char_count() <= 200

pub type Phase = draft | open | closed

pub data Contest { title: Title, min_overlap: MinOverlap, step: Step, phase: Phase = :draft }

pub fn Contest.check_phase(self, needed: Phase) {
  claim succeeds == (@phase == needed)

  if @phase != needed {
    fail error.conflict("the contest's phase is {@phase}, and not {needed}", code: "wrong_phase")
  }
}

// `standing` is none until the vendor's first entry.
pub data Vendor { name: Text, standing: Standing? = none, chosen: EntryNumber? = none }

// The entry that counts at closing. Until a vendor chooses, it's the one with their public score.
pub fn Vendor.entry_to_rank(self) -> EntryNumber? {
  claim if @chosen is not none { result == @chosen }

  // A vendor who has entered is never left out for not choosing.
  claim if @standing is not none { result is not none }

  @chosen else @standing?.entry
}

pub data Entry { received_at: Moment, box_count: Size }
