# Looking after a registry
These commands are for a registry named `giraffes`. Run them in the folder that has it.

## Sharing it
Keep the registry on a disk of the machine where people run the commands. Everyone who uses it needs
to write its files, so reviewers with their own accounts need a shared group and a umask of 002.
Make the folder before `init`, as in `install -d -g GROUP -m 2775 giraffes`, so that new files get
that group.

## When a command waits
No lock is ever stale, since it ends with the command that holds it. Deleting files in locks/ is
harmless at any moment, but releases nothing. The next command that needs a deleted one waits for
all the commands under way, even those about other animals, and `--wait` applies as usual. Deleting
the folder locks/ itself isn't covered, and nor is making files in it by hand while people work:
either can let two commands save over each other. Never delete records/, even if a message names it.

To see who holds the registry's locks, run this, with `sudo` if reviewers have their own accounts:

    lslocks --notruncate --output PID,COMMAND,PATH | grep -F "$(realpath giraffes)/"

A command that's at work holds records/, and its animals' files in locks/. One that's waiting for
the whole registry, such as `count`, holds the folder locks/. Set `PID` to the number that begins a
line, to see whose command it is:

    ps -o user,stat,args -p "$PID"

A `T` under STAT means that it's suspended, as by Ctrl-Z. `kill -CONT "$PID"` resumes it, and
`kill -KILL "$PID"` ends it, which is safe at any moment.

## Backing up
This copies the registry as it is at one moment into a new folder, `backup`. People can go on
working, and their commands wait while it copies. A plain `cp` may mix files from different moments.

    mkdir backup && mkdir backup/locks &&
      flock giraffes/locks/ flock giraffes/records/ cp -a giraffes/records/ backup/unfinished &&
      ls giraffes/locks/ | (cd backup/locks && xargs -r touch) &&
      sync -f backup && mv backup/unfinished backup/records &&
      giraffe -r backup count

It has worked if it prints a head count. It never overwrites a backup, so move the last one away
first. One that was cut short isn't a registry, and can't be restored by mistake.

## Restoring a backup
This replaces the registry with the folder `backup`. All that was done since is lost, so keep a copy
of `giraffes` if you may want it. Have everyone stop first: a command that overlaps the restore does
no harm, but may fail to read its records. If a shared registry's folder is gone, first make it with
`install`, as above.

    giraffe -r backup count &&
      giraffe init &&
      flock giraffes/locks/ flock giraffes/records/ sh -c '
        find giraffes/records/ giraffes/locks/ -mindepth 1 -delete &&
        cp -R --no-preserve=mode backup/records backup/locks giraffes/ && sync -f giraffes' &&
      echo "The backup is restored."

If the backup fails `count`, nothing is changed. If the restore is cut short, run it again before
anyone works, since a half-filled registry may still pass `count`.

## Mending
Restore a whole backup if you can. If you put back single files, run `count` before anything else.
Other commands read only some records, so until `count` passes, they may leave out a sighting or
accept a judgment that they should refuse. Even once it passes, an old file may have brought back a
retracted judgment, lost a later one, or undone a correction of its sighting.

There's no repair command. To mend a registry, have everyone stop, and keep a copy of it. Then paste
these two functions into your shell, in the folder that has `giraffes`. The steps need `jq`.

    all_records() { find giraffes/records/ -name '[!.]*.json' -exec cat {} +; }
    edit_record() {
      file=giraffes/records/$1.json && shift &&
        jq -c "$@" "$file" > "$file~" && sync "$file~" && mv "$file~" "$file"
    }

Run `count`, and find its message below. Set `X` and `Y` to the identifiers in it, as in
`export X=B Y=C`, and take that row's step. It reports one fault at a time, so repeat that until it
passes. Every sighting that still has a file is kept.

| If `count` says | See |
|-|-|
| `record Y is missing` | [A lost file](#a-lost-file) |
| `record X forwards to Y, which isn't an earlier record`, and Y's file is gone | [A lost file](#a-lost-file) |
| `record X forwards to Y, which isn't an earlier record` | [Merges that don't add up](#merges-that-dont-add-up) |
| `record X forwards to Y, which doesn't list it` | [A record that isn't listed](#a-record-that-isnt-listed) |
| `record X is merged with Y, which was declared different` | [A merge and a difference that clash](#a-merge-and-a-difference-that-clash) |
| `record X was merged by a judgment about Y, another animal` | [Merges that don't add up](#merges-that-dont-add-up) |
| `record X isn't joined to Y by the saved judgments` | [Merges that don't add up](#merges-that-dont-add-up) |

If a record can't be read, or has the contents of another, move its file out of records/ and treat
it as lost. Move out any file whose name isn't an identifier, too.

### A lost file
While another record names a lost one, every command that's given its identifier, even `add`, says
that it's missing. That relies on its file in locks/. If that's gone too, they take it for an
unknown identifier, and `add` opens a new record with none of its judgments.

Put the file back if you have a copy. If not, set `DATE` and `PLACE` from the field notes, and enter
the sighting again, with any `--note`. The first date lets any record forward to it, and no answer
shows that one once it's corrected.

    rm -f "giraffes/locks/$Y" &&
      giraffe add "$Y" --date 0000-01-01 --place "$PLACE" &&
      giraffe correct "$Y" --date "$DATE"

The judgments and retractions that were saved in the file are lost. This lists the judgments that
the other files hint at, though some of those may have been retracted, or never finished:

    all_records | jq -r '
      (select(.absorbed[]? == env.Y) | "same \(env.Y) \(.id)"),
      (select(.opposed_by[]? == env.Y) | "different \(env.Y) \(.id)")'

Go on with `count`. Before anyone else works, have a reviewer make the right ones again.

### A record that isn't listed
This lists in Y all the records that forward to it, and changes no judgment:

    all_records | edit_record "$Y" --slurpfile all /dev/stdin '
      .absorbed = (.absorbed + [$all[] | select(.link.to == env.Y) | .id] | unique)'

### A merge and a difference that clash
An old file has brought back a difference or a merge that was retracted. Whichever it was, begin by
setting the difference aside in a file:

    jq -ce '.differences[env.Y] // empty' "giraffes/records/$X.json" >> "$X+$Y.difference" &&
      edit_record "$X" 'del(.differences[env.Y])'

Once `count` passes, choose. That file has who declared the difference, and `giraffe why "$X" "$Y"`
shows the merges. If the merges are right, you're done. If the difference is, `retract` a wrong
merge that `why` shows, and repeat that until the two are no longer the same animal. Then put the
difference back, with its own reviewer, date and note:

    giraffe different "$X" "$Y" --by mending &&
      edit_record "$X" --slurpfile saved "$X+$Y.difference" '.differences[env.Y] = $saved[-1]'

### Merges that don't add up
A lost or old file has taken with it a merge that others relied on. If you know which, try making it
again with `same`. Otherwise, set X's merges aside in a file:

    jq '{link, matches}' "giraffes/records/$X.json" >> "$X.merges" &&
      edit_record "$X" 'del(.link, .matches)'

Once `count` passes, run `same` on each `first` and `second` in that file that are really one
animal.

## Earlier releases
Have everyone use the same release, since an earlier one may report a later one's files as damaged.

Confirmations that were made before `retract` was added weren't kept, so make them again if they
should count. The other judgments in an older registry can be listed and retracted.
