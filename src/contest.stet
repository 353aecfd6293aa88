// A contest's terms, and how far along it is.
import ./boxes { MinOverlap }

pub type Title = Text where not it.is_blank() and it.char_count() <= 200

pub type Phase = draft | open | closed

pub data Contest { title: Title, min_overlap: MinOverlap, phase: Phase = :draft }
