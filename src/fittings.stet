// The tuning and capo that some bars were written with, to compare with those that hold later.
import ./pitch { Fret, OpenPitch }
import ./setup { Setup }
import ./tuning { Tuning }

// Each is none if the bars don't all have the same.
pub type Fitting { pitches: List<OpenPitch>?, capo: Fret? }

// With no declared tuning, a stave is a standard guitar's unless its strings show otherwise.
pub fn of_bar(declared: Setup, strings: Tuning) -> Fitting {
  whole = declared.tuning else if strings.is_of_guitar() { tuning.guitar } else { strings }
  Fitting { pitches: whole.pitches, capo: declared.capo }
}

pub fn Fitting.include(edit self, other: Fitting) {
  if @pitches != other.pitches { @pitches = none }
  if @capo != other.capo { @capo = none }
}

pub fn Fitting.differs_from(self, declared: Setup) -> Bool {
  @capo != declared.capo or (declared.tuning is some(named) and @pitches != named.pitches)
}
