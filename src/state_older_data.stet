// What's kept only so that an older release's data still opens, and gives the same answers.
part of state

// ## Disputes without a row

// Older releases kept a dispute only on its tags. It stopped any that was assigned to the runner,
// so one that's assigned to them now has ended it.
spec fn State.tags_show_dispute(self, id: Str, bib: Bib) -> Bool {
  @has_disputed_tag(id, bib) and not @has_assigned_tag(id, bib)
}

fn State.find_dispute_on_tags(self, id: Str, bib: Bib) -> Bool {
  claim result == @tags_show_dispute(id, bib)

  @bibs_on_disputed_tags(id).has(bib) and not @find_assigned_tag(id, bib)
}

spec fn State.has_disputed_tag(self, id: Str, bib: Bib) -> Bool {
  any tag_id: Text {
    @tags.row((id, tag_id)) is some(tag) and tag.ruling is :disputed(dispute) and dispute.bib == bib
  }
}

fn State.bibs_on_disputed_tags(self, id: Str) -> List<Bib> {
  claim every bib: Bib { result.has(bib) == @has_disputed_tag(id, bib) }

  rows = @tags.all_with_key(it => it.disputed, id).to_list()
  prove every row in rows { row.0.0 == id and @tags.row((id, row.0.1)) == some(row.1) }
  rows.filter_map(((_, tag)) => if tag.ruling is :disputed(dispute) {
    some(copy dispute.bib)
  } else {
    none
  })
}

// Gives each of a photo's disputes a row, so that it's safe to edit or remove the photo's tags.
pub fn State.save_old_disputes(edit self, id: Str) {
  claim every photo_id: Text, bib: Bib {
    @dispute_stands(photo_id, bib) == (old self).dispute_stands(photo_id, bib)
  }

  claim every bib: Bib {
    if @has_disputed_tag(id, bib) { @disputes.row((id, bib)) is not none }
  }

  for bib in @bibs_on_disputed_tags(id) {
    if not @disputes.has((id, bib)) {
      @disputes.insert((id, bib), if @is_disputed_by(id, bib) { :standing } else { :ended })
    }
  }
}

// ## One lag for each runner and camera

// That's what `State.old_lags` holds, until `calibration.replace_old_lags` works them out afresh.
pub data OldLagIndexes { bib: store.Index<Bib> }

pub OldLagIndexes is store.Indexes<(Camera, Bib), Duration> {
  fn add_keys(edit self, key: (Camera, Bib), _lag: Duration) { @bib.add(key.1) }
}
