#!/usr/bin/env python3
# Runs README.md's example on the built server. Each line that says what it prints has to print that.
import os, pathlib, re, subprocess, sys

readme = (pathlib.Path(__file__).parent.parent / "README.md").read_text()
example = re.search(r"```sh\n(.*?)```", readme, re.DOTALL)[1]
expected = re.findall(r"# prints (.*)", example)

admin = {"ADMIN_NAME": "admin", "ADMIN_PASSWORD": re.search(r"ADMIN_PASSWORD='(.*?)'", readme)[1]}
with subprocess.Popen([os.environ["PROGRAM"]], env=os.environ | admin, stdout=subprocess.PIPE) as server:
    try:
        server.stdout.readline()  # It's listening now.
        commands = example.replace("127.0.0.1:8080", "127.0.0.1:" + os.environ["PORT"])
        printed = subprocess.check_output(["sh", "-e", "-c", commands], text=True, timeout=120)
    finally:
        server.terminate()

if not expected or printed.splitlines() != expected:
    sys.exit(f"the example printed {printed.splitlines()}, and not {expected}")
