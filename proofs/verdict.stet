// Says what a verdict knows of the timbers, on the way to what promises/verdict.stet says of sides.

part of verdict

// Whether a rig that fits every timber gets the weight that its factor gives, and no least weight.
pub spec fn Verdict.posts_fully(self, candidate: Candidate, timbers: [Timber]) -> Bool {
  if @governing is some(governing) and candidate.rig is some(rig) {
    factor = governing.factor
    if factor >= 0.0 and every timber in timbers {
      posting.fits_timber(rig, candidate, timber, min(factor, 1.0), factor)
    } {
      governing.posting().is_full(rig, factor)
    }
  }
}
