# Reviews

## 2027-01-07, after `retype-edge`

I found three bugs. All are in batches, and none is in `retype-edge` itself.

### What I tried
- 160 random runs of 600 steps against my own model, with loops, parallel edges, names, retyping and
  regrouping. Each mixed single commands, two waiting batches, kills and restores. All matched.
- 100 kills during batches of `retype-edge`. Each left a sound store, with every answered change.
- Odd edge numbers, types and names, a type of 50 MB, a million types, CR LF and byte-order marks.
- Closed and full streams, links, a store inside a store, and a batch piped into another.
- Moving, replacing, cutting and removing the store's files while a batch waited.
- Loads of 4 million edges, alone and beside other commands.

### Bugs, worst first

**1. A batch misses a record file that's cut short while it waits. Its `check` says ok, and it goes on
writing to the damaged store.** A restore that's interrupted can leave such a file.

    edges db init
    (echo add-node; echo add-node; yes 'add-edge 1 a 2' | head -1000) | edges db batch >/dev/null
    (echo check; sleep 1; truncate -s 3200 db/edges
     echo check; echo 'add-edge 1 c 2') | edges db batch

- Right: the batch exits with 4 at the second `check`, as `edges db check` does at that moment, or with
  3, and leaves the file alone. NOTES.md says that a record file with more or fewer records than the
  journal says is damaged, and is left as it is. README.md says that a batch notices whatever was done
  to the store while it waited.
- Seen: `ok: 2 nodes, 1,000 edges, 2 groups` twice, though 900 edges were gone, then `1001`, and exit 0.
  The file grew from 3,200 to 32,032 bytes, so the store opens again, and `counts 1` says `1001 out`
  with exit 0. A later `check` does report a bad checksum.
- A file that's too long is missed too. While a batch waited, I copied a later version of `edges`, with
  1,500 records, over the one with 1,000. The batch ran `retype-edge 1 z`, cut off the 500, and exited
  with 0.
- With `printf X | dd of=db/edges bs=1 seek=100 conv=notrunc` in place of the `truncate`, the batch's
  second `check` says ok as well, while `edges db check` reports record 4.

**2. A bulk load takes minutes in place of seconds while another process keeps asking questions.**

    python3 -c "
    from random import randint as r
    print('add-node\n' * 400000, end='')
    for i in range(4000000): print('add-edge', r(1, 400000), 't', r(1, 400000))" > load
    edges db init
    while [ ! -e loaded ]; do edges db counts 1; done >/dev/null 2>&1 &
    time edges db batch < load >/dev/null; touch loaded

- Right: not far from the 12 s that this load takes alone, since each question reads one record.
  README.md's limits say that a command beside a batch can take 0.3 s longer, but not that the batch
  is slowed.
- Seen: 208 s, in which only 1,589 questions were answered. A load of half the size went from 5 s to
  93 s. The same 4 million edges, split between two batches that ran at once, took 55 s. One question
  a second did no harm, and `check` passed after the slow loads.

**3. If `receipt` is removed while a batch waits, the batch's next change fails.** This one is minor.

    edges db init
    (echo add-node; sleep 1; rm db/receipt; echo add-node) | edges db batch

- Right: `1`, `2`, exit 0 and a new receipt. NOTES.md says that a missing receipt is ignored, and that
  the next change writes a new one.
- Seen: `1`, two messages that are meant for a programmer ("remove it with Disk.unlink", "call
  Disk.close"), `"db/receipt": no such file or folder`, and exit 3. Node 2 was saved but not answered,
  and there was no new receipt.

### For the owner to decide
- **README.md's backup command works only once.** Run again, `flock db cp -r db backup` puts the new
  copy in backup/db. The restore command then brings back the *first* backup, and `check` says ok. The
  only sign is that `cp` says it omitted a directory, and exits with 1.
- **`check` can pass a stale file.** README.md gives stale records as the reason to run `check` after a
  restore, but it doesn't always find them. I added `ann knows bob`, saved a copy of `edges`, ran
  `retype-edge 1 likes` and put the copy back. `neighbors` said `knows`, and `check` said ok.
- **A lost receipt and a cut journal drop an answered change,** as README.md says. An answered
  `retype-edge` was undone that way, and `check` said ok.
- **Many types at one node are slow to retype too.** Giving 10,000 parallel edges a type each took 3 s.
- **A name can hold invisible characters,** such as a byte-order mark or a zero-width space. I made
  `--create` lines with `sed` from a list that began with a byte-order mark. That gave two nodes that
  both show as `ann`, each with some of her edges.
- **`neighbors ann --type a --type b` lists only type b,** with no warning.
