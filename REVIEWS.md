# Reviews

## 2027-01-07, after `retype-edge`

I found three bugs. All are in batches, and none is in `retype-edge` itself.

### What I tried
- 160 random runs of 600 steps against my own model, with loops, parallel edges, names, retyping and
  regrouping. Each mixed single commands, two waiting batches, kills and restores. All matched.
- 100 kills during batches of `retype-edge`. Each left a sound store, with every answered change.
- Odd edge numbers, types and names, a type of 50 MB, a million types, CR LF and byte-order marks.
- Closed and full streams, links, a store inside a store, and a batch piped into another.
- Moving, replacing, cutting and removing the store's files while a batch waited.
- Loads of 4 million edges, alone and beside other commands.

### Bugs, worst first

**1. A batch misses a record file that's cut short while it waits. Its `check` says ok, and it goes on
writing to the damaged store.** A restore that's interrupted can leave such a file.

    edges db init
    (echo add-node; echo add-node; yes 'add-edge 1 a 2' | head -1000) | edges db batch >/dev/null
    (echo check; sleep 1; truncate -s 3200 db/edges
     echo check; echo 'add-edge 1 c 2') | edges db batch

- Right: the batch exits with 4 at the second `check`, as `edges db check` does at that moment, or with
  3, and leaves the file alone. NOTES.md says that a record file with more or fewer records than the
  journal says is damaged, and is left as it is. README.md says that a batch notices whatever was done
  to the store while it waited.
- Seen: `ok: 2 nodes, 1,000 edges, 2 groups` twice, though 900 edges were gone, then `1001`, and exit 0.
  The file grew from 3,200 to 32,032 bytes, so the store opens again, and `counts 1` says `1001 out`
  with exit 0. A later `check` does report a bad checksum.
- A file that's too long is missed too. While a batch waited, I copied a later version of `edges`, with
  1,500 records, over the one with 1,000. The batch ran `retype-edge 1 z`, cut off the 500, and exited
  with 0.
- With `printf X | dd of=db/edges bs=1 seek=100 conv=notrunc` in place of the `truncate`, the batch's
  second `check` says ok as well, while `edges db check` reports record 4.

**2. A bulk load takes minutes in place of seconds while another process keeps asking questions.**

    python3 -c "
    from random import randint as r
    print('add-node\n' * 400000, end='')
    for i in range(4000000): print('add-edge', r(1, 400000), 't', r(1, 400000))" > load
    edges db init
    while [ ! -e loaded ]; do edges db counts 1; done >/dev/null 2>&1 &
    time edges db batch < load >/dev/null; touch loaded

- Right: not far from the 12 s that this load takes alone, since each question reads one record.
  README.md's limits say that a command beside a batch can take 0.3 s longer, but not that the batch
  is slowed.
- Seen: 208 s, in which only 1,589 questions were answered. A load of half the size went from 5 s to
  93 s. The same 4 million edges, split between two batches that ran at once, took 55 s. One question
  a second did no harm, and `check` passed after the slow loads.

**3. If `receipt` is removed while a batch waits, the batch's next change fails.** This one is minor.

    edges db init
    (echo add-node; sleep 1; rm db/receipt; echo add-node) | edges db batch

- Right: `1`, `2`, exit 0 and a new receipt. NOTES.md says that a missing receipt is ignored, and that
  the next change writes a new one.
- Seen: `1`, two messages that are meant for a programmer ("remove it with Disk.unlink", "call
  Disk.close"), `"db/receipt": no such file or folder`, and exit 3. Node 2 was saved but not answered,
  and there was no new receipt.

### For the owner to decide
- **README.md's backup command works only once.** Run again, `flock db cp -r db backup` puts the new
  copy in backup/db. The restore command then brings back the *first* backup, and `check` says ok. The
  only sign is that `cp` says it omitted a directory, and exits with 1.
- **`check` can pass a stale file.** README.md gives stale records as the reason to run `check` after a
  restore, but it doesn't always find them. I added `ann knows bob`, saved a copy of `edges`, ran
  `retype-edge 1 likes` and put the copy back. `neighbors` said `knows`, and `check` said ok.
- **A lost receipt and a cut journal drop an answered change,** as README.md says. An answered
  `retype-edge` was undone that way, and `check` said ok.
- **Many types at one node are slow to retype too.** Giving 10,000 parallel edges a type each took 3 s.
- **A name can hold invisible characters,** such as a byte-order mark or a zero-width space. I made
  `--create` lines with `sed` from a list that began with a byte-order mark. That gave two nodes that
  both show as `ann`, each with some of her edges.
- **`neighbors ann --type a --type b` lists only type b,** with no warning.

## 2027-01-07, a second look

I found three more bugs. None loses data. The code hasn't changed since the review above, so its
three are still open too.

### What I tried
- 2,856 runs of the built tool, each with one system call failed or a kill there, on new and old
  stores. Every change was made whole or not at all, and the exit code was true.
- Six batches at once, often killed, while 1,610 backups were made under the lock. The store and each
  backup passed `check`, and had every change that had been answered.
- Kills while deleting a node with 3 million edges, and then during its recovery. It recovered.
- 600,000 renames and deletions among 400,000 names, against my own model. All matched.
- Restores that stop after each file, on 727 small stores, followed by random changes.
- Who gets the next turn among many readers, writers, batches and `flock`.
- Stores of up to 20 million edges, and README.md's pipeline on a whole store.
- Signals, pipes that don't block, a limit on file size, odd paths to a store, words that look like
  options, and switching a link to the store while a batch waits.

### Bugs, worst first

**1. README.md's pipeline into a batch takes minutes in place of seconds, on a store of only 200,000
edges.**

    edges db init
    python3 -c "
    from random import randint as r
    print('add-node\n' * 2000, end='')
    for i in range(200000): print('add-edge', r(1, 2000), 't', r(1, 2000))" | edges db batch >/dev/null
    for n in $(seq 2000); do
      edges db neighbors $n --direction out | awk '/^out/ {print "delete-edge", $6}'
    done | edges db batch >/dev/null

- Right: not far from the 8 s that the same loop and batch take with a file between them. README.md
  gives this very loop as a way to use a batch. Its limits allow 0.3 s more for a command beside a
  batch, but here every one of the 2,000 commands is beside one.
- Seen: 425 s, and 398 s on a similar store. The result was right. This isn't bug 2 above, where the
  batch is the one that's slowed.

**2. New readers go ahead of a writer that's already waiting,** if another command was waiting before
it.

    edges db init; edges db add-node
    flock db sleep 2 & sleep 0.2
    edges db counts 1 >/dev/null & sleep 0.2
    edges db add-edge 1 a 1 & sleep 0.5
    edges db counts 1

- Right: the last command says `1 out, 1 in`. NOTES.md says that new readers wait behind a writer
  that's already waiting.
- Seen: `0 out, 0 in`, and then the edge was added, in each of four tries.
- It happens without `flock` too, and costs time. One process ran `check` in a loop on 5 million edges,
  at 6 s each. During the first one I started 20 `add-node`s, which should all have ended with it.
  Seven later `check`s went ahead of the last writer, which waited 53 s. In a second try it was 42 s.

**3. `delete-node` panics on a store whose restore stopped partway.** This one is minor.

    edges db init
    yes 'add-edge ann knows ann --create' | head -3 | edges db batch
    cp -r db backup
    edges db delete-edge 2
    cp backup/edges db    # as if `cp backup/* db` had stopped before the journal
    edges db delete-node ann

- Right: "the store is damaged" and exit 4, as `check` gives there. README.md's limits allow a wrong
  answer from a stale record, but not a crash.
- Seen: `stopped: Where at src/store.stet:266 (not a valid RecordCount)`, a stack trace and exit 101.
  No file changed.

### For the owner to decide
- **Readers can keep a backup out for ever.** Two processes ran `check` in a loop, 3 s apart. README.md's
  `flock db cp -r db backup` was still waiting, without a word, when I stopped it after 90 s. The
  restore command takes the same lock.
- **`check` slows sharply on a large store, and writers wait for it.** It took 6 s for 5 million random
  edges, 47 s for 10 million and 141 s for 20 million.
- **A waiting batch can cost a command more than README.md's 0.3 s.** After a batch had retyped 100,000
  of 10 million edges, `counts 1` took 0.9 s and 400 MB. Alone it takes a few milliseconds.
- **A command that has waited 10 s may print bad advice:** "waiting for the lock on db/nodes: end the
  run that has it", and more about WASI. Nothing is wrong, and it gets its turn later.
- **A command doesn't wait for a restore that empties the folder first,** even under the lock. During
  `flock db sh -c 'rm db/*; sleep 1; cp backup/* db'`, it says that there's no store, and to run `init`.
- **`-h` as a type prints the help and exits with 0,** so a script takes `add-edge ann -h bob` for done.
  NOTES.md does say that such a type has to come after `--`.
- **Two ways to place a store fail with exit 3:** the path `db/.`, though `.` and `db/./` work, and a
  record file that's a link to another folder. The second message tells the user to edit package.stet.
