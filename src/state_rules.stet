// The rules that every change has to pass, by subject. state.tests breaks each on purpose.
part of state

fn is_staff(tx: Tx) -> Bool { tx.role >= Role.staff.level }
fn is_crew(tx: Tx) -> Bool { tx.role >= Role.crew.level }

fn check_results(before: State, after: State, edit tx: Tx) {
  staff_set_results = after.finishes.all_changes(before.finishes, (_, _, _) => is_staff(tx))
  tx.guard_rule("only staff change the results", staff_set_results)
}

fn check_claims(before: State, after: State, edit tx: Tx) {
  staff_issue_codes =
    after.codes.all_changes(before.codes, (_, _, code) => code is none or is_staff(tx))
  tx.guard_rule("only staff issue a claim code", staff_issue_codes)

  claims_use_codes = after.owners.all_changes(before.owners, (bib, old_owner, new_owner) => {
    new_owner is none
      or (new_owner == some(tx.user_id)
        and old_owner is none
        and before.codes.has(bib)
        and not after.codes.has(bib))
  })

  kept_claims_use_codes =
    tx.keeps_rule("a member claims only a free gallery, and uses up its code", claims_use_codes)
  proved require kept_claims_use_codes

  owners_stay =
    after.owners.all_old_rows(before.owners, owner => owner == tx.user_id or is_staff(tx))
  tx.guard_rule("only its owner or staff end a claim", owners_stay)
}

fn check_opt_outs(before: State, after: State, edit tx: Tx) {
  opt_outs_stay = after.opt_outs.all_changes(before.opt_outs, (bib, _, since) => {
    since is not none or before.owners.get(bib) == some(tx.user_id)
  })

  kept_opt_outs_stay = tx.keeps_rule("only a gallery's owner withdraws its opt-out", opt_outs_stay)
  proved require kept_opt_outs_stay
}

fn check_links(before: State, after: State, edit tx: Tx) {
  owners_make_links = after.links.all_changes(before.links, ((bib, _), old_link, new_link) => {
    is_owner = before.owners.get(bib) == some(tx.user_id)
    link = new_link else return is_owner or not after.owners.has(bib)
    is_owner and old_link is none and link.made_by == tx.user_id
  })

  tx.guard_rule(
    "its owner makes and revokes a gallery's links, and nobody edits one",
    owners_make_links,
  )

  // Otherwise they would work again if the same member got the gallery back.
  links_end = after.owners.all_changes(before.owners, (bib, old_owner, _) => {
    old_owner is none or after.links.count_under(bib) == 0
  })

  kept_links_end = tx.keeps_rule("a gallery's links end with its claim", links_end)
  proved require kept_links_end

  few_links =
    after.links.all_changes(before.links, ((bib, _), _, _) => after.links.count_under(bib) <= 100)
  tx.guard_rule(
    "a gallery has at most 100 links",
    few_links,
    message: "A gallery can have at most 100 links. Revoke one first.",
  )
}

fn check_photos(before: State, after: State, edit tx: Tx) {
  photos_are_fixed = after.photos.all_changes(before.photos, (_, old_photo, new_photo) => {
    (old_photo is none and is_crew(tx)) or (new_photo is none and is_staff(tx))
  })

  tx.guard_rule("the crew add photos, staff remove them, and nobody edits one", photos_are_fixed)
}

fn check_tags(before: State, after: State, edit tx: Tx) {
  tags_are_inside = after.tags.all_changes(before.tags, ((id, _), _, new_tag) => {
    tag = new_tag else return true
    after.photos.get(id) is some(photo) and photo.frame.contains(tag.box)
  })
    and after.photos.all_changes(
      before.photos,
      (id, _, _) => after.photos.has(id) or after.tags.count_under(id) == 0,
    )
  tx.guard_rule("a tag is inside its photo", tags_are_inside)

  rulings_hold = after.tags.all_changes(before.tags, (_, old_tag, new_tag) => {
    stays_open = (old_tag?.ruling else :open) is :open and (new_tag?.ruling else :open) is :open
    is_staff(tx)
      or (is_crew(tx) and stays_open)
      or before.is_own_dispute(tx.user_id, old_tag, new_tag)
  })

  tx.guard_rule("the crew edit open tags, runners dispute them, and staff decide", rulings_hold)

  few_tags =
    after.tags.all_changes(before.tags, ((id, _), _, _) => after.tags.count_under(id) <= 100)
  tx.guard_rule(
    "a photo has at most 100 tags",
    few_tags,
    message: "A photo can have at most 100 tags.",
  )
}

// Whether an edit does nothing but dispute a tag, in the name of a gallery that this member owns.
fn State.is_own_dispute(self, member_id: Str, old_tag: Tag?, new_tag: Tag?) -> Bool {
  (before, after) = (old_tag else return false, new_tag else return false)
  :disputed(dispute) = after.ruling else return false
  after == Tag { ..before, ruling: after.ruling }
    and @owners.get(dispute.bib) is some(id)
    and id == member_id
}

fn check_disputes(before: State, after: State, edit tx: Tx) {
  disputes_are_own = after.disputes.all_changes(before.disputes, ((id, bib), _, _) => {
    match (before.is_disputed_by(id, bib), after.is_disputed_by(id, bib)) {
      (false, true) => before.owners.get(bib) == some(tx.user_id)
      (true, false) => is_staff(tx)
      else => true
    }
  })

  tx.guard_rule("its owner disputes a gallery's photo, and only staff end that", disputes_are_own)

  disputes_last = after.disputes.all_changes(
    before.disputes,
    ((id, bib), _, _) => keeps_dispute(before, after, id, bib),
  )
    and after.tags.all_changes(before.tags, ((id, _), old_tag, _) => {
      some(:disputed(dispute)) = old_tag?.ruling else return true
      keeps_dispute(before, after, id, dispute.bib)
    })

  kept_disputes_last =
    tx.keeps_rule("a photo stays disputed until its runner is given a tag in it", disputes_last)
  proved require kept_disputes_last
}

// Whether a change leaves any dispute of this photo by this runner standing, or may end it.
fn keeps_dispute(before: State, after: State, id: Str, bib: Bib) -> Bool {
  not after.photos.has(id)
    or not before.is_disputed_by(id, bib)
    or after.is_disputed_by(id, bib)
    or after.find_assigned_tag(id, bib)
}

fn check_searches(before: State, after: State, edit tx: Tx) {
  owners_ask = after.searches.all_changes(before.searches, (bib, old_search, new_search) => {
    is_owner = after.owners.get(bib) == some(tx.user_id)
    search = new_search else return is_owner or not after.owners.has(bib)
    if search.status is :open(_) { return is_owner }
    is_staff(tx)
      and old_search is some(asked)
      and asked.status is :open(_)
      and asked.description == search.description
  })

  tx.guard_rule(
    "its owner words and removes a gallery's search, and staff answer it once",
    owners_ask,
  )

  // Otherwise the next owner could read it.
  searches_end = after.owners.all_changes(before.owners, (bib, old_owner, _) => {
    old_owner is none or not after.searches.has(bib)
  })

  kept_searches_end = tx.keeps_rule("a gallery's search ends with its claim", searches_end)
  proved require kept_searches_end
}
