// Finds the rejected rings that a proposal would repeat.
part of state

pub data Rejection { ring: RingId, by: Name }

pub fn State.rejection_count(self) -> Int { @rings.count_by(it => it.is_rejected, true) }

pub spec fn State.has_rejected(self, proposed: Ring) -> Bool {
  any id: RingId {
    @rings.row(id) is some(earlier) and earlier.status is :rejected(_) and proposed.repeats(earlier)
  }
}

pub fn State.was_rejected(self, proposed: Ring) -> Bool {
  claim result == @has_rejected(proposed)

  not @rejections_of(proposed).is_empty()
}

pub spec fn State.is_rejecter(self, member: Name, proposed: Ring) -> Bool {
  any id: RingId {
    @rings.row(id) is some(earlier)
      and earlier.status == :rejected(member)
      and proposed.repeats(earlier)
  }
}

// Returns the rejections of rings that are just like this one. Every other change waits for this,
// so it mustn't read all that the ring's members have rejected.
pub fn State.rejections_of(self, proposed: Ring) -> List<Rejection> {
  claim result.is_empty() != @has_rejected(proposed)
  claim every rejection in result { @is_rejecter(rejection.by, proposed) }

  prove every id: RingId {
    if @rings.row(id) is some(earlier) and proposed.repeats(earlier) {
      proposed.fingerprint() == earlier.fingerprint()
    }
  } by {
    if @rings.row(id) is some(earlier) and proposed.repeats(earlier) {
      ring.repeat_has_same_fingerprint(proposed, earlier)
    }
  }

  candidates = @rings.all_with_key(it => it.fingerprint, proposed.fingerprint()).to_list()

  // The index misses no repeat. Without this step, the proof takes minutes.
  prove every id: RingId {
    if @rings.row(id) is some(earlier)
        and earlier.status is :rejected(_)
        and proposed.repeats(earlier) {
      candidates.has((id, earlier))
    }
  }

  candidates.filter_map(((id, earlier)) => {
    :rejected(by) = earlier.status else return none
    if proposed.repeats(earlier) { Rejection { ring: id, by } } else { none }
  })
}
