// Lemmas for privacy.stet. Each says that a count or a walk gives one developer the same answer in
// any two states that have the same rows of hers.
import server/http { SignedIn }
import server/store
import ./access
import ./attempt { Fingerprint }
import ./crash_routes
import ./state { RowKey, ScriptKey, State }

// Whether this developer's rows are the same in both states. Everyone else's may differ in any way.
pub spec fn agree(one: State, other: State, owner: Str) -> Bool {
  (every key: ScriptKey {
    if key.owner == owner {
      identical(one.submissions.row(key), other.submissions.row(key))
        and identical(one.searches.row(key), other.searches.row(key))
        and identical(one.late_scripts.row(key), other.late_scripts.row(key))
    }
  })
    and every key: RowKey {
      if key.0.owner == owner {
        identical(one.attempts.row(key), other.attempts.row(key))
          and identical(one.other_crashes.row(key), other.other_crashes.row(key))
      }
    }
    and every key: (ScriptKey, Fingerprint) {
      if key.0.owner == owner { identical(one.waste.row(key), other.waste.row(key)) }
    }
}

pub proof fn of_own_keys(one: State, other: State, caller: SignedIn<Text>) {
  require agree(one, other, caller.id)
  claim identical(access.own_keys(one, caller), access.own_keys(other, caller))

  same_members_sorted(access.own_keys(one, caller), access.own_keys(other, caller), (a, b) => a < b)
}

pub spec fn have_same_counts(one: State, other: State, key: ScriptKey) -> Bool {
  one.attempts.count_in(:under(key)) == other.attempts.count_in(:under(key))
    and one.other_crashes.count_in(:under(key)) == other.other_crashes.count_in(:under(key))
    and one.waste.count_in(:under(key)) == other.waste.count_in(:under(key))
}

// This is ordinary code, since a lemma can't suppose that `keys_in` returns.
pub fn of_counts(one: State, other: State, key: ScriptKey) {
  proved require agree(one, other, key.owner)
  claim have_same_counts(one, other, key)

  of_keys(one.attempts.keys_in(:under(key)), other.attempts.keys_in(:under(key)))
  of_keys(one.other_crashes.keys_in(:under(key)), other.other_crashes.keys_in(:under(key)))
  (first, second) = (one.waste.keys_in(:under(key)), other.waste.keys_in(:under(key)))
  proof same_members_sorted(first, second, (a, b) => a < b)
}

pub fn of_all_counts(one: State, other: State, caller: SignedIn<Text>) {
  proved require agree(one, other, caller.id)
  claim every key in access.own_keys(one, caller) { have_same_counts(one, other, key) }

  for key in access.own_keys(one, caller) { of_counts(one, other, key) }
}

pub fn of_script_counts(one: State, other: State, owner: Text) {
  proved require agree(one, other, owner)
  claim one.submissions.count_by(it => it.owner, owner)
    == other.submissions.count_by(it => it.owner, owner)

  first = one.submissions.all_with_key(it => it.owner, owner).keys()
  second = other.submissions.all_with_key(it => it.owner, owner).keys()
  proof same_members_sorted(first, second, (a, b) => a < b)
}

pub fn of_unreported(one: State, other: State, key: ScriptKey) {
  proved require agree(one, other, key.owner)
  claim one.attempts.count_by(it => it.unreported, key)
    == other.attempts.count_by(it => it.unreported, key)
  claim identical(
    one.attempts.all_with_key(it => it.unreported, key).keys(),
    other.attempts.all_with_key(it => it.unreported, key).keys(),
  )

  of_keys(
    one.attempts.all_with_key(it => it.unreported, key).keys(),
    other.attempts.all_with_key(it => it.unreported, key).keys(),
  )
}

fn of_keys(one: [RowKey], other: [RowKey]) {
  proved require one.strictly_sorted((a, b) => a < b) and other.strictly_sorted((a, b) => a < b)
  proved require (every key in one { other.has(key) }) and every key in other { one.has(key) }
  claim identical(one, other)

  proof same_members_sorted(one, other, (a, b) => a < b)
}

pub proof fn of_crash_pages(
  one: State,
  other: State,
  key: ScriptKey,
  start: store.Prefix<RowKey>,
  count: Size,
) {
  require agree(one, other, key.owner)
  claim identical(
    crash_routes.crash_keys(one, key, start, count),
    crash_routes.crash_keys(other, key, start, count),
  )

  pages_are_equal(
    crash_routes.crash_keys(one, key, start, count),
    crash_routes.crash_keys(other, key, start, count),
    count,
  )
}

// Whether `page` has each of these keys, unless it was full before it reached that one.
spec fn skips_none(page: [RowKey], keys: [RowKey], count: Int) -> Bool {
  every key in keys {
    page.has(key) or (page.size == count and every earlier in page { earlier < key })
  }
}

proof fn pages_are_equal(one: [RowKey], other: [RowKey], count: Int) {
  require one.size <= count, one.strictly_sorted((a, b) => a < b), skips_none(one, other, count)
  require other.size <= count, other.strictly_sorted((a, b) => a < b), skips_none(other, one, count)
  claim identical(one, other)

  if one.size > 0 and other.size > 0 { pages_are_equal(one[1..], other[1..], count - 1) }
}
