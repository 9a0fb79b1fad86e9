// A folklorist's collection: one specimen of each way that a letter changes.
import ./archive { Archive, CopyId, Credit, Motive }

// A kind of change, as a folklorist would call it, and how to come by a specimen.
pub table Term    | hint: Str {
  leveling        | "Flourishes wear away."
  omission        | "Try someone's patience."
  memorate        | "Sooner or later, a letter arrives in a lucky week."
  accretion       | "Everyone has a postscript in them."
  assimilation    | "Promise a <boon> to the dreamy."
  sharpening      | "Give the gossipy a number."
  escalation      | "Give the anxious a <doom> or a deadline."
  bowdlerizing    | "Get a <doom> past the kindly."
  quota_decay     | "Ask the thrifty for a few copies too many."
  sanctification  | "Show the devout a <name>."
  oicotype        | "Tell the homebound of a far <place>."
  rationalization | "Get a skeptic to copy an origin or a charm."
  corruption      | "A strange name seldom survives."
}

pub fn Term.label(self) -> Text { @name.replace("_", " ") }

pub data Specimen { credit: Credit, motive: Motive }

pub type Notebook { pub readonly specimens: Map<Term, Specimen> }

pub fn Notebook.new() -> Notebook { Notebook { specimens: Map() } }

// Files a specimen of each new kind of change in a copy's history, and returns those kinds.
pub fn Notebook.file_specimens(edit self, archive: Archive, id: CopyId) -> List<Term> {
  var found = List<Term>()
  for credit in archive.credits(id) {
    motive = archive.motive(credit) else continue
    term = term_for(motive)
    if not @specimens.has(term) {
      @specimens[term] = Specimen { credit, motive }
      found.push(term)
    }
  }

  found
}

pub fn Notebook.progress(self) -> Text { "{@specimens.size} of {Term.all.size}" }

pub fn Notebook.is_complete(self) -> Bool { @specimens.size == Term.all.size }

table term_for(motive: Motive) -> Term {
  :lost_patience or :thought_wordy => :leveling
  :skipped                         => :omission
  :testified                       => :memorate
  :believed                        => :accretion
  :wished                          => :assimilation
  :exaggerated                     => :sharpening
  :feared                          => :escalation
  :softened                        => :bowdlerizing
  :economized                      => :quota_decay
  :hallowed                        => :sanctification
  :localized                       => :oicotype
  :doubted                         => :rationalization
  :misread                         => :corruption
}
