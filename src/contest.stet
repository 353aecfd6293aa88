// What's stored about a contest, and about each vendor in it.
import error
import ./boxes { MinOverlap }
import ./ladder { Standing, Step }

pub type Title = Text where not it.is_blank() and it.char_count() <= 200

pub type Phase = draft | open | closed

pub data Contest { title: Title, min_overlap: MinOverlap, step: Step, phase: Phase = :draft }

pub fn Contest.check_phase(self, needed: Phase) {
  claim succeeds == (@phase == needed)

  if @phase != needed {
    fail error.conflict("the contest's phase is {@phase}, and not {needed}", code: "wrong_phase")
  }
}

// `standing` is none until the vendor's first entry.
pub data Vendor { name: Text, standing: Standing? = none }

pub data Entry { received_at: Moment, box_count: Size }
