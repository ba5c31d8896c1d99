#!/usr/bin/env python3
# Copies the example page as README.md says to, and runs its tests. It then gives the page large
# jobs, and watches it from outside, since a page test has no real clock and can't see its memory.
import os, re, shutil, subprocess, sys, tempfile, time
from pathlib import Path

package = Path.cwd()


def check(holds, rule):
    if not holds:
        sys.exit(f"broken: {rule}")


def usage(pid):
    """The most processor seconds and MiB that this process, or any one below it, has used."""
    try:
        ticks = Path(f"/proc/{pid}/stat").read_text().rpartition(")")[2].split()[11:13]
        peak = re.search(r"VmHWM:\s*(\d+)", Path(f"/proc/{pid}/status").read_text())
        lists = [path.read_text() for path in Path(f"/proc/{pid}/task").glob("*/children")]
    except OSError:  # It has just ended.
        return 0, 0
    own = sum(map(int, ticks)) / os.sysconf("SC_CLK_TCK"), int(peak[1]) >> 10 if peak else 0
    return most([own] + [usage(child) for child in " ".join(lists).split()])


def most(usages):
    return tuple(map(max, zip(*usages)))


def run_job(name):
    """Runs a test of test/page/, and returns its usage."""
    used = 0, 0
    test = subprocess.Popen(["stet", "test", "--only", name])
    while test.poll() is None:
        used = most([used, usage(test.pid)])
        time.sleep(0.01)
    print(f"{name}: {used[0]:.1f} s, {used[1]} MiB", flush=True)
    check(test.returncode == 0, f"the page finishes the job {name}")
    return used


def copy_example(folder):
    shutil.copytree(package / "page", folder)
    os.chdir(folder)
    subprocess.run(["stet", "add", package, "local/tilegrid"])  # It fails for want of the grant.
    with open("package.stet", "a") as settings:
        settings.write("  may use Random\n")


def check_limits():
    subprocess.run(["stet", "build"], check=True)
    app = Path("site/src/app.stet")
    source = app.read_text()
    leak = 'task leak { _ = await web.get_text("https://elsewhere.example/") }'
    app.write_text(f"import web\n{source}\n{leak}\n")
    build = subprocess.run(["stet", "build"], capture_output=True, text=True)
    check("over-limits" in build.stdout + build.stderr, "the page may connect only to its own site")
    app.write_text(source)


def check_large_jobs():
    config = re.findall(r"^const config = .*\n", Path("site/src/app.stet").read_text(), re.M)
    for name in ["app.stet", "app.tests"]:
        shutil.copy(package / "test/page" / name, "site/src")
    with open("site/src/app.stet", "a") as app:
        app.writelines(config)

    run_job("idle")  # This builds the page, so that the others don't measure the compiler.
    seconds, _ = run_job("cells")
    check(seconds < 3, "setting each cell takes under 3 s")

    # The lower limits show that it's the page's memory that was seen.
    _, peak = run_job("dabs")
    check(200 < peak < 400, "a page with a budget of 256 MiB takes under 400")
    _, peak = run_job("pictures")
    check(64 < peak < 208, "a page with a budget of 64 MiB takes no more beside it")


with tempfile.TemporaryDirectory() as temporary:
    copy_example(Path(temporary) / "app")
    subprocess.run(["stet", "test"], check=True)
    check_limits()
    check_large_jobs()
