"""How every script in test/ and slow/ starts, speaks to and stops the built server."""
import os
import resource
import socket
import subprocess
from contextlib import contextmanager

PROGRAM = os.environ["PROGRAM"]
PORT = int(os.environ["PORT"])
ADDRESS = f"127.0.0.1:{PORT}"


@contextmanager
def running_server(max_files=None):
    """Gives the server's process once it's listening, and kills it at the end of the block."""
    def limit_files():
        if max_files is not None:
            resource.setrlimit(resource.RLIMIT_NOFILE, (max_files, max_files))

    with subprocess.Popen([PROGRAM, "--listen", ADDRESS], stdout=subprocess.PIPE, preexec_fn=limit_files) as server:
        try:
            assert server.stdout.readline().startswith(b"listening on")
            yield server
        finally:
            server.kill()


class Caller:
    """One connection. Requests and replies are lines, without their newlines."""

    def __init__(self, timeout=60):
        self.socket = socket.create_connection(("127.0.0.1", PORT), timeout=timeout)
        self.replies = self.socket.makefile("r")

    def ask(self, request):
        return self.ask_all([request])[0]

    def ask_all(self, requests):
        """Sends all the requests before it reads any reply."""
        self.socket.sendall("".join(request + "\n" for request in requests).encode())
        return [without_newline(self.replies.readline()) for _ in requests]

    def answer(self, tries, formula):
        """Answers each `try` with `formula(name, input)`, and returns the replies.

        The formula gets the input as it was written. If it returns None, that's sent as an `error`.
        """
        def result_for(line):
            verb, name, ticket, x = line.split()
            assert verb == "try", line
            value = formula(name, x)
            return f"error {name} {ticket}" if value is None else f"value {name} {ticket} {value}"

        return self.ask_all([result_for(line) for line in tries])

    def finish(self, replies, formula):
        """Answers tries until every search has ended, and returns each one's last line, by its name."""
        endings = {}
        while replies:
            endings.update((line.split()[1], line) for line in replies if not is_try(line))
            replies = self.answer([line for line in replies if is_try(line)], formula)
        return endings

    def read_to_end(self):
        """Returns all the lines that arrive until the server closes the connection."""
        return [without_newline(line) for line in self.replies]

    def hang_up(self):
        """Stops sending, and returns the server's last lines."""
        self.socket.shutdown(socket.SHUT_WR)
        return self.read_to_end()

    def close(self):
        self.replies.close()
        self.socket.close()


def without_newline(line):
    assert line.endswith("\n"), f"the connection closed after {line!r}"
    return line[:-1]


def is_try(reply):
    return reply.startswith("try ")


def ticket_in(reply, name, x):
    """Returns the ticket of a reply that has to ask the named search for this input."""
    ticket = int(reply.split()[2])
    assert reply == f"try {name} {ticket} {x}", reply
    return ticket


def input_found(ending):
    verb, _, term, *_ = ending.split()
    assert verb == "found", ending
    return float(term.removeprefix("input="))
