// The lemma behind `Preferences.fix_order`'s claims.
part of preferences

proof fn moving_one_leaves_the_rest(
  before: [Program],
  after: [Program],
  from: Size,
  to: Size,
  is_counted: fn(Program) -> Bool,
) {
  require to <= from < before.size and not is_counted(before[from])
  require after == before[..to] + [before[from]] + before[to..from] + before[from + 1..]
  claim after.filter(is_counted) == before.filter(is_counted)

  spec (top, passed, moved, rest) =
    (before[..to], before[to..from], [before[from]], before[from + 1..])
  prove before == top + passed + moved + rest
  filter_join(top, passed, is_counted)
  filter_join(top + moved + passed, rest, is_counted)
  filter_join(top + moved, passed, is_counted)
  filter_join(top, moved, is_counted)
  filter_none(moved, is_counted)
}
