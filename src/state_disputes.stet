// Whose disputes of a photo stand. A row of `State.disputes` says so. Without one, it goes by what
// an older release may have left on the photo's tags.
part of state

pub spec fn State.dispute_stands(self, id: Str, bib: Bib) -> Bool {
  if @disputes.row((id, bib)) is some(status) {
    status is :standing
  } else {
    @tags_show_dispute(id, bib)
  }
}

pub fn State.is_disputed_by(self, id: Str, bib: Bib) -> Bool {
  claim result == @dispute_stands(id, bib)

  if @disputes.get((id, bib)) is some(status) { return status is :standing }
  @find_dispute_on_tags(id, bib)
}

// The runners whose disputes of this photo stand.
pub fn State.disputing_bibs(self, id: Str) -> List<Bib> {
  claim every bib: Bib { result.has(bib) == @dispute_stands(id, bib) }
  claim result.is_sorted()

  named = Set.of(@bibs_on_disputed_tags(id) + @bibs_with_dispute_rows(id))
  named.keys().filter(bib => @is_disputed_by(id, bib)).sorted()
}

fn State.bibs_with_dispute_rows(self, id: Str) -> List<Bib> {
  claim every bib: Bib {
    if @disputes.row((id, bib)) is not none { result.has(bib) }
  }

  @disputes.all().under(id).keys().map(key => key.1)
}

// Whether staff have given one of this photo's tags to this runner, which ends a dispute.
spec fn State.has_assigned_tag(self, id: Str, bib: Bib) -> Bool {
  any tag_id: Text {
    @tags.row((id, tag_id)) is some(tag) and tag.ruling is :assigned(chosen) and chosen == bib
  }
}

fn State.find_assigned_tag(self, id: Str, bib: Bib) -> Bool {
  claim result == @has_assigned_tag(id, bib)

  tags = @tags_in(id)
  prove every entry in tags { tags.has((entry.0, entry.1)) }
  tags.any(((_, tag)) => tag.ruling is :assigned(chosen) and chosen == bib)
}
