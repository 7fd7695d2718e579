// Watching and unwatching parcels, and listing a reviewer's.
part of state

// Each reviewer's quota bounds the work that their parcels can add to a clerk's PUBLISH. It's
// enough for 14,000 quarter-quarters.
const max_squares_per_reviewer = 100_000

// A name can't be given to other land while it's in use, so a slip can't end a watch unnoticed.
fn State.watch(edit self, reviewer: Str, id: Id, parcel: Land) {
  claim @parcels.differs_only_at(old @parcels, (reviewer, id))
  claim @line_counts.differs_only_at(old @line_counts, reviewer)
  claim if (old @parcels).row((reviewer, id)) is some(earlier) {
    succeeds == (earlier == parcel) and identical(self, old self)
  } else if (old self).squares_used(reviewer) + parcel.squares() <= 100_000 {
    succeeds
      and identical(@parcels.row((reviewer, id)), some(parcel))
      and is_announced(old self, self, :new_watch((reviewer, id), parcel))
  } else {
    fails Refusal.over_quota and identical(self, old self)
  }

  if @parcels.get((reviewer, id)) is some(earlier) {
    if earlier != parcel { fail Refusal.conflict }
    return
  }

  if @squares_used(reviewer) + parcel.squares() > max_squares_per_reviewer {
    fail Refusal.over_quota
  }

  @parcels.insert((reviewer, id), parcel)
  @alert_new_watch(reviewer, id, parcel)
}

fn State.squares_used(self, reviewer: Str) -> Size { @parcels.sum_by(it => it.squares, reviewer) }

fn State.unwatch(edit self, reviewer: Str, id: Id) {
  claim @parcels.differs_only_at(old @parcels, (reviewer, id))
  claim succeeds == (old @parcels).has((reviewer, id)) and not @parcels.has((reviewer, id))
  claim every alert: Alert {
    @alerts.row(alert.key())
      == if succeeds and alert.reviewer == reviewer and alert.parcel == id {
        none
      } else {
        (old @alerts).row(alert.key())
      }
  }

  if not @parcels.has((reviewer, id)) { fail Refusal.not_found }
  @parcels.remove((reviewer, id))
  _ = @alerts.remove_range(:under((reviewer, id)))
}

pub fn State.parcels_of(self, reviewer: Str) -> List<(Id, Land)> {
  claim every (id, parcel) in result { identical(@parcels.row((reviewer, id)), some(parcel)) }
  claim every key: ParcelKey {
    if key.0 == reviewer and @parcels.row(key) is not none {
      any (id, _) in result { id == key.1 }
    }
  }

  claim every later in 0..result.size {
    every earlier in 0..later { result[earlier].0 < result[later].0 }
  }

  @parcels.all().under(reviewer).to_list().map(((key, parcel)) => (key.1, parcel))
}
