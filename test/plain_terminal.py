# Types a script into a console on a plain pseudo-terminal, closes that, and prints the state once
# all that the console started has gone. It takes the exchange and the script.
import os, pty, subprocess, sys, tempfile, time

exchange, script = sys.argv[1:]
with tempfile.TemporaryDirectory() as folder:
    subprocess.run([exchange, "init", folder], check=True)

    # Every process of the session inherits this pipe, so it ends when they all have.
    ended, alive = os.pipe()
    os.set_inheritable(alive, True)
    console, terminal = pty.fork()
    if console == 0:
        os.system("stty -echo")
        os.execv(exchange, [exchange, "console", folder])
    os.close(alive)

    def await_prompt():
        output = b""
        while not output.endswith(b"> "):
            output += os.read(terminal, 4096)

    await_prompt()
    for step in open(script, "rb"):
        os.write(terminal, step)
        await_prompt()

    time.sleep(0.1)  # For the console to get from its prompt to its read.
    os.close(terminal)
    os.read(ended, 1)
    subprocess.run([exchange, "show", folder], check=True)
