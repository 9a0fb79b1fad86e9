// A folklorist's collection: one specimen of each way that a letter changes.
import ./archive { Archive, CopyId, Credit, Motive }

pub type Notebook { pub readonly specimens: Map<Motive, Credit> }

pub fn Notebook.new() -> Notebook { Notebook { specimens: Map() } }

// Collects from a copy's history, and returns the kinds that are new.
pub fn Notebook.collect(edit self, archive: Archive, id: CopyId) -> List<Motive> {
  var found = List<Motive>()
  for credit in archive.credits(id) {
    if archive.motive(credit) is some(motive) and not @specimens.has(motive) {
      @specimens[motive] = credit
      found.push(motive)
    }
  }

  found
}

pub fn Notebook.progress(self) -> Text { "{@specimens.size} of {Motive.all.size}" }

pub fn Notebook.is_complete(self) -> Bool { @specimens.size == Motive.all.size }

// What a folklorist would call it.
pub table term(motive: Motive) -> Str {
  :shortened   => "leveling"
  :skipped     => "omission"
  :testified   => "memorate"
  :believed    => "accretion"
  :wished      => "assimilation"
  :exaggerated => "sharpening"
  :feared      => "escalation"
  :softened    => "bowdlerizing"
  :economized  => "quota decay"
  :hallowed    => "sanctification"
  :localized   => "oicotype"
  :doubted     => "rationalization"
  :misread     => "corruption"
}

// How to come by a specimen.
pub table hint(motive: Motive) -> Str {
  :shortened   => "Flourishes wear away."
  :skipped     => "Try someone's patience."
  :testified   => "Sooner or later, a letter arrives in a lucky week."
  :believed    => "Everyone has a postscript in them."
  :wished      => "Promise a <boon> to the dreamy."
  :exaggerated => "Give the gossipy a number."
  :feared      => "Give the anxious a <doom> or a deadline."
  :softened    => "Get a <doom> past the kindly."
  :economized  => "Ask the thrifty for a few copies too many."
  :hallowed    => "Show the devout a <name>."
  :localized   => "Tell the homebound of a far <place>."
  :doubted     => "Get a skeptic to copy an origin or a charm."
  :misread     => "A strange name seldom survives."
}
