#!/usr/bin/env python3
"""Backs up and restores the built server's data, by the very commands that README.md shows."""
import os
import shutil
import subprocess
import tarfile
import tempfile
from itertools import count, product
from pathlib import Path
from signal import SIGINT

from harness import DAY, TOP, ask, readme_blocks, server_running, write_tables

BACK_UP, RESTORE = readme_blocks("Backing up")


def all_that_is_here():
    """Returns what each file holds and where each link leads, and names each folder."""
    return {
        path: path.readlink() if path.is_symlink() else path.is_file() and path.read_bytes()
        for path in Path().rglob("*")
    }


def succeeds(commands, backup=""):
    """If they don't, they have to say why, and leave everything as it was."""
    before = all_that_is_here()
    environment = {**os.environ, "backup": str(backup)}
    shell = subprocess.run(["bash", "-c", commands], env=environment, capture_output=True)
    if shell.returncode != 0:
        assert shell.stderr, "it failed without saying why"
        assert all_that_is_here() == before, "it failed, but changed something"
    return shell.returncode == 0


def enter_new_folder():
    os.chdir(tempfile.mkdtemp(dir=TOP))


def add_wet_board():
    """This server is stopped by Ctrl-C, and the others by SIGTERM, since README.md offers both."""
    with server_running(stop=SIGINT):
        assert ask("BOARD", 1, 3 * DAY, "jatoba 240 flat dry-room") == "OK"
        for age, value in [(3 * DAY, "9.0"), (2 * DAY, "9.0"), (DAY, "30.0")]:
            ask("READ", 1, age, f"{value} 20 brasilia")


def withdraw_wet_reading():
    with server_running():
        assert ask("WITHDRAW", 1, DAY) == "OK"


def expect_status(word, readings, data="data"):
    with server_running(data):
        status = ask("STATUS", 1, 0, "brasilia")
    assert status.startswith(f"{word} ") and f" readings={readings} " in status, status


def expect_refused(archive):
    assert not succeeds(RESTORE, archive), "an archive without whole data was restored"


def back_up():
    assert succeeds(BACK_UP)
    [backup] = Path().glob("backup-*.tar.gz")
    return backup


def link_data_to(target):
    Path(target).mkdir(parents=True)
    Path("data").symlink_to(target)


def archive_of(*paths):
    archive = Path(tempfile.mkdtemp(dir=TOP)) / "backup.tar.gz"
    with tarfile.open(archive, "w:gz") as packed:
        for path in paths:
            packed.add(path)
    return archive


def files_in(folder):
    return {path.name: path.read_bytes() for path in Path(folder).iterdir()}


def link_data_twice():
    Path("mounts/disk").mkdir(parents=True)
    Path("current").symlink_to("mounts")
    Path("shortcut").symlink_to("current/disk/")
    Path("data").symlink_to("shortcut")


def empty(folder):
    shutil.rmtree(folder)
    folder.mkdir()


def change_machines(folder):
    shutil.rmtree(folder)
    enter_new_folder()


# The ways in which `data` can lead to the server's files.
LAYOUTS = {
    "folder": lambda: None,
    "relative link": lambda: link_data_to("other disk/boards"),
    "absolute link": lambda: link_data_to(Path(tempfile.mkdtemp(dir=TOP)) / "boards"),
    "link to a link": link_data_twice,
}

# What may happen to the folder that has those files, once they've been backed up.
FATES = {
    "changed": lambda _: withdraw_wet_reading(),
    "damaged": lambda folder: (folder / "state.0").write_text("damaged"),
    "emptied": empty,
    "removed": shutil.rmtree,
    "lost with its machine": change_machines,
}


def restore_just_what_the_server_held(layout, fate):
    """A restore gives back the very files, and keeps apart any that it replaces."""
    print(f"Trying: {layout}, {fate}", flush=True)
    enter_new_folder()
    LAYOUTS[layout]()
    add_wet_board()
    held = files_in("data")
    backup = back_up().resolve()
    assert files_in("data") == held, "the backup changed the data"

    FATES[fate](Path("data").resolve())
    replaced = files_in("data") if Path("data").exists() else {}
    assert succeeds(RESTORE, backup)
    assert files_in("data") == held, "the restored data isn't what was backed up"

    expect_status("MEASURE-AGAIN", 3)
    if replaced:
        [kept_apart] = Path().glob("data-before-*")
        assert files_in(kept_apart) == replaced, "the data from before wasn't kept apart"
    if fate == "changed":
        expect_status("READY", 2, kept_apart)


# The server saves its data in these two files, and writes to each by turns.
JOURNAL = [Path("data/state.0"), Path("data/state.1")]


def move_behind_links(paths):
    for path in paths:
        path.symlink_to(path.rename(path.with_name("moved-" + path.name)).resolve())


def replace_journal(make):
    for path in JOURNAL:
        path.unlink()
        make(path)


def longer_file():
    return max(JOURNAL, key=lambda path: path.stat().st_size)


# The ways in which `data` can come to hold no data.
LOSSES = {
    "removed": lambda: shutil.rmtree("data"),
    "emptied": lambda: empty(Path("data")),
    "link to nowhere": lambda: (shutil.rmtree("data"), Path("data").symlink_to("nowhere")),
    "plain file": lambda: (shutil.rmtree("data"), Path("data").write_text("notes")),
    "no journal": lambda: replace_journal(lambda _: None),
    "empty journal": lambda: replace_journal(Path.touch),
    "folders for a journal": lambda: replace_journal(Path.mkdir),
    "the wrong half of the journal": lambda: longer_file().unlink(),
}

# These lead to the data, but an archive of the links themselves doesn't hold it.
LINKS = {
    "link to the folder": lambda: move_behind_links([Path("data")]),
    "links to the journal": lambda: move_behind_links(JOURNAL),
}


def refuse_what_holds_no_data(loss):
    """What holds no data isn't backed up, and an archive of it isn't restored over anything."""
    print(f"Trying: {loss}", flush=True)
    enter_new_folder()
    add_wet_board()
    (LOSSES | LINKS)[loss]()
    assert succeeds(BACK_UP) == (loss in LINKS), "a backup has to succeed just if there is data"
    archive = archive_of(*filter(os.path.lexists, ["data"]))
    expect_refused(archive)  # Here, the links in it lead to the very data that it would replace.

    enter_new_folder()
    expect_refused(archive)
    for layout in LAYOUTS.values():
        enter_new_folder()
        layout()
        add_wet_board()
        expect_refused(archive)
        expect_status("MEASURE-AGAIN", 3)


def refuse_a_backup_that_was_cut_short():
    enter_new_folder()
    add_wet_board()
    backup = back_up()
    withdraw_wet_reading()
    backup.write_bytes(backup.read_bytes()[:-20])
    expect_refused(backup)
    expect_status("READY", 2)


def restore_what_a_kill_left():
    """A server that's killed as it turns to its other file may leave that empty."""
    enter_new_folder()
    add_wet_board()
    [idle] = set(JOURNAL) - {longer_file()}
    idle.write_bytes(b"")

    # The first is a backup as README.md used to make them.
    for backup in [archive_of("data"), back_up()]:
        withdraw_wet_reading()
        assert succeeds(RESTORE, backup)
        expect_status("MEASURE-AGAIN", 3)
    assert len(list(Path().glob("data-before-*"))) == 2, "two restores shared a folder"


def with_broken(program, call, commands):
    """Has that call of the program fail. A failing tar does its work first, as if on a full disk."""
    work = 'command tar "$@"' if program == "tar" else ":"
    return f"""
        calls=0
        {program}() {{
          if [ $((calls += 1)) != {call} ]; then command {program} "$@"; return; fi
          {work}; touch "{TOP}/broke"; echo "{program} is broken" >&2; return 1
        }}
        {commands}"""


def break_each_call(program, commands, backup=""):
    """The commands have to fail whichever call does, and then succeed once none does."""
    for call in count(1):
        (TOP / "broke").unlink(missing_ok=True)
        has_succeeded = succeeds(with_broken(program, call, commands), backup)
        assert has_succeeded != (TOP / "broke").exists(), "a failure went unnoticed"
        if has_succeeded:
            return


def fail_at_any_step(layout, program):
    """Whichever step of a backup or a restore fails, the whole of it does, and changes nothing."""
    print(f"Trying: {layout}, broken {program}", flush=True)
    enter_new_folder()
    LAYOUTS[layout]()
    add_wet_board()
    break_each_call(program, BACK_UP)
    [backup] = Path().glob("backup-*")
    withdraw_wet_reading()
    break_each_call(program, RESTORE, backup)
    expect_status("MEASURE-AGAIN", 3)


write_tables()
for layout, fate in product(LAYOUTS, FATES):
    restore_just_what_the_server_held(layout, fate)
for loss in LOSSES | LINKS:
    refuse_what_holds_no_data(loss)
refuse_a_backup_that_was_cut_short()
restore_what_a_kill_left()
for layout, program in product(LAYOUTS, ["gzip", "mktemp", "mv", "tar"]):
    fail_at_any_step(layout, program)
