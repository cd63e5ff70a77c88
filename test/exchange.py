# An exchange whose console runs each step as Python. `log` adds a line to its state, and `book` and
# `ledger` are files to lock. $SHAPE says which of the console's threads or processes does the work.
import os, signal, struct, sys, threading, time
from fcntl import *
from select import *

farewell = ""  # What the console runs when its input ends.

def say(text):
    print(text, end="", flush=True)

def log(line):
    with open("state", "a") as state:
        print(line, file=state)

def retry(lock, file, mode=LOCK_EX):
    while True:
        try:
            return lock(file, mode | LOCK_NB)
        except BlockingIOError:
            time.sleep(0.02)

def ignore_hang_up():
    import ctypes  # Python's own `signal` works only in the first thread.
    ctypes.CDLL(None).signal(signal.SIGHUP, ctypes.c_void_p(signal.SIG_IGN))

def serve():
    global book, ledger
    book, ledger = open("book", "w+"), open("ledger", "w+")
    while True:
        try:
            step = input("py> ")
        except (EOFError, OSError):
            exec(farewell, globals())
            os._exit(0)
        exec(step, globals())

def in_thread():
    threading.Thread(target=serve).start()

def in_last_thread():
    import ctypes
    in_thread()
    ctypes.CDLL(None).pthread_exit(None)

def in_child():
    if os.fork() == 0:
        serve()
    os.wait()

# Like a shell with job control, the parent goes on as soon as its job is stopped.
def in_job():
    if os.fork() == 0:
        signal.signal(signal.SIGTTOU, signal.SIG_IGN)
        os.setpgid(0, 0)
        os.tcsetpgrp(0, os.getpid())
        serve()
    if os.WIFSTOPPED(os.waitpid(-1, os.WUNTRACED)[1]):
        log("the job was stopped")

def in_orphan(detach=lambda: None):
    ended, alive = os.pipe()
    if os.fork() == 0:
        detach()
        if os.fork() == 0:
            serve()
        os._exit(0)
    os.close(alive)
    os.read(ended, 1)

shapes = {
    "plain": serve,
    "thread": in_thread,
    "last-thread": in_last_thread,
    "child": in_child,
    "job": in_job,
    "orphan": in_orphan,
    "daemon": lambda: in_orphan(os.setsid),
}

command, folder = sys.argv[1:]
os.chdir(folder)
if command == "init":
    open("state", "w").close()
elif command == "show":
    say(open("state").read())
else:
    shapes[os.environ.get("SHAPE", "plain")]()
