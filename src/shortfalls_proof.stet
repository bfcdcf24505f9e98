// The steps by which shortfalls.stet is shown to meet advice.stet.
part of shortfalls

spec fn is_distinct(row: Shortfall) -> Bool { row.prospects.all_distinct(it => it.library_id) }

spec fn is_fresh(row: Shortfall) -> Bool {
  is_distinct(row) and every it in row.prospects { it.approach is not :suggested }
}

// A bound holder is only left over if the title needs no more suggestions.
spec fn is_renewed(row: Shortfall) -> Bool {
  is_distinct(row) and tally(row, :suggested) <= lacking(row) and every it in row.prospects {
    match it.approach {
      :suggested => it.is_bound
      :holder => not it.is_bound or tally(row, :suggested) == lacking(row)
      else => true
    }
  }
}

// Nothing has changed, except that some holders are suggested, and what follows from that.
spec fn keeps_facts(was: Shortfall, now: Shortfall) -> Bool {
  (now.id, now.title, now.length, now.coverage) == (was.id, was.title, was.length, was.coverage)
    and now.prospects.size == was.prospects.size
    and every i, before in was.prospects {
      now.prospects.get(i) is some(after)
        and after == Prospect { ..before, approach: after.approach, planned: after.planned }
        and (after.approach == before.approach
          or (before.approach is :holder and after.approach is :suggested))
    }
}

proof fn stays_true(was: Shortfall, now: Shortfall, db: State) {
  require keeps_facts(was, now) and advice.is_true_row(was, db)
  claim advice.is_true_row(now, db)
}

proof fn each_is_found_once(prospects: [Prospect], ids: [Text]) {
  require prospects.all_distinct(it => it.library_id) and ids.all_distinct(id => id)
  require every id in ids {
    any it in prospects { it.library_id == id }
  }

  claim prospects.count(it => ids.has(it.library_id)) == ids.size

  if ids.size > 0 and prospects.find_where(it => it.library_id == ids[0]) is some(at) {
    each_is_found_once(prospects, ids[1..])
  }
}

proof fn extra_load_grows(
  was: [Shortfall],
  now: [Shortfall],
  needs: [Need],
  suggested: Map<Text, List<Text>>,
  id: Text,
) {
  require now.size == was.size and needs.size == was.size
  require every i, need in needs {
    suggested.get(need.journal_id) is some(chosen)
      and share(now[i], id) == share(was[i], id) + suggestions.share(need, chosen, id)
  }

  claim extra_load(now, id) == extra_load(was, id) + suggestions.added(needs, suggested, id)

  if now.size > 0 {
    extra_load_grows(was[1..], now[1..], needs[1..], suggested, id)
  }
}
