// What stays the same as a plan is played out.

part of playout

// A share only moves between an ending, the pending paths and the leads, so none is made or lost.
spec fn Playout.total(self) -> Int {
  @shares.sum(share => share.value()) + @pending.sum(each => each.share())
}

spec fn Pending.share(self) -> Int { @weight.value() * @units.sum(each => each.value()) }
spec fn share_of(leads: [Lead]) -> Int { leads.sum(lead => lead.share.value()) }

spec fn Playout.fits(self, candidates: [Candidate]) -> Bool {
  @pending.size == candidates.size
    and (every place, each in @pending {
      each.weight.value() <= candidates[place].option.total_weight.value()
    })
    and every at, share in @unseen_shares { share.value() == 0 or is_marked_among(at, candidates) }
}

// Whether every row would take the lead, as it does when there's nothing in hand.
spec fn Playout.always_leads(self, candidates: [Candidate]) -> Bool {
  @pending.size == candidates.size and every place, each in @pending {
    each.weight.value() == candidates[place].option.total_weight.value()
  }
}

spec fn differ_only_in(candidates: [Candidate], shares: [Integer], earlier: [Integer]) -> Bool {
  shares.size == earlier.size and every at, share in shares {
    share.value() == earlier[at].value() or is_among(at, candidates)
  }
}
