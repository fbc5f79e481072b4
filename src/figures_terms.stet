// The terms that the claims in figures.stet use. The program never runs any of this.
part of figures

spec fn is_sum_of(sum: Tally, parts: [Tally]) -> Bool {
  sum.riders == parts.sum(each => each.riders)
    and sum.yours.waiting == parts.sum(each => each.yours.waiting)
    and sum.yours.riding == parts.sum(each => each.yours.riding)
    and sum.baseline.waiting == parts.sum(each => each.baseline.waiting)
    and sum.baseline.riding == parts.sum(each => each.baseline.riding)
    and sum.better.riders == parts.sum(each => each.better.riders)
    and sum.better.large_changes == parts.sum(each => each.better.large_changes)
    and sum.better.seconds == parts.sum(each => each.better.seconds)
    and sum.worse.riders == parts.sum(each => each.worse.riders)
    and sum.worse.large_changes == parts.sum(each => each.worse.large_changes)
    and sum.worse.seconds == parts.sum(each => each.worse.seconds)
    and sum.left_behind_alone == parts.sum(each => each.left_behind_alone)
    and sum.left_behind == parts.sum(each => each.left_behind)
    and sum.put_off == parts.sum(each => each.put_off)
}
