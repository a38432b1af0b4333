# Notes

## Open questions about the spec
- **Who is "another" that waits?** We take the stricter reading: any thread outside the group, and
  not only one in a sibling group. So a cluster that has used up its turns yields to another socket,
  even if its own socket has turns left.
- **What is "the least data"?** Nearly every handoff moves the same lines somewhere, so a count of
  lines hardly differs between settings. We compare the transfer cost, which weighs each line by how
  far it went. The counts are shown too.
- **Whose time is the waiting target in?** The simulated machine's. Real waits would measure the
  host's scheduler, which has other cores and other caches.

## Rules that must always hold
1. Only one thread holds the lock, even when waiters time out during a handoff.
2. A group never exceeds its limit of consecutive turns while another waits.
3. Nobody is forgotten: the lock is never left idle while a thread waits, and a thread on the passive
   list is rotated back in.
4. Reported transfer costs match the recorded order exactly.
5. A recommended setting met the target in its trial, and no setting that met it cost less.

## Other rules
