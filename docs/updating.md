# Updating
If you're going to update the package and change your own saved types, do those one at a time, in that order.

## Updating the package
If you ran `stet accept` with an earlier version, Stet may say that it can't compare the saved types. **Run the `stet accept … saved:same` that it suggests only while your own saved types are unchanged** since your last accept. It vouches for every type, even those outside the run, so it would let through a change that makes your old data unreadable. Update the package, accept, and only then change your types. If you've changed some already, put them back until you've accepted.

Code that was written for an earlier version may need these changes:
- If your total still has a `plus(self, other)`, rewrite it as `add(edit self, other)`, and have it change `self` to what it returned. Its totals stay the same.
- A pattern that lists every field of a Node or a Report needs the new fields too, or `..`.
- A match on a SaveError needs `:skipped_field`.

What an earlier version saved still opens:
- Saves and checkpoints from before the package had batches open as runs that have had none, and those from before `keep_rounds` as runs that have dropped nothing. Those versions can't read today's.
- An earlier save that skipped a field loads with that field's default.
- **Saves and checkpoints from before the package upgraded them count as version 1,** since they don't say which they hold. If your type was already at a later version when it wrote one, that's upgraded again with no warning, or refused if it can't be read as version 1.

## Changing your types
Once you've run `stet accept`, `stet check` treats the types in a run like any others that you save. It passes a new optional field, and refuses a narrower one.

To change a field's unit, or make a change that the check refuses, give the type a new `version` and an `upgrade` (`stet doc HOW.migrate`). It needs no `is_saved`. States, messages, weights and totals are upgraded as they're read, from a save or a bare checkpoint, once for each version that has come since.

```stet
data AccountV1 is Bytes { dollars: u32 }
data Account { cents: Int }

Account is Bytes {
  version = 2
  fn upgrade(take old: AccountV1) -> Account { Account { cents: Int(old.dollars) * 100 } }
}
```

- **If you accepted the type with a `Bytes` line of its own,** `stet check` says that it may also be saved where versions aren't written, as it would without a run. If you only save it in runs, run the `stet accept … Account:same` that it suggests, which vouches for that type alone.
- **A checkpoint inside a record of your own** only has versions if that record's line says `is_saved = true`. The bytes from `save` have them wherever you keep them.
- **A plain number can't be upgraded to a record** as a state or a message, and such a save is refused as other types. If one may change, make it a record from the start.
