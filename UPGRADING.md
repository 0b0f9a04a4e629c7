# Upgrading
Amounts that earlier versions saved still read, as JSON or as bytes.

If your project records its saved types, `stet check` may note that they've changed, since some were moved or tidied. What's saved is the same, so run a plain `stet accept` before your next release.

## From before amounts had a past
- An amount that was saved back then has been through no carry-over, so the same carry-over can move more of its units with a fresh cap.
- The past is saved as one more entry in the list of portions, such as `{"units":0,"starts":365,"carried_through":365}`. If your project records its saved types, `stet check` asks you to confirm that with `stet accept`.
- An earlier version can't read the new bytes. In JSON it drops the past, or refuses it if it's strict.
- A `match` over the refusals needs an arm for `TooLate`.
- An amount can no longer be a Map's key or a Set's item, though its `portions` can.
