#!/usr/bin/env python3
"""Runs the built server on real sockets, with the largest files, damaged queries and reloads.

Each check starts in an empty folder of its own, so they can run in any order."""
import contextlib
import datetime
import ipaddress
import itertools
import os
import random
import signal
import socket
import struct
import subprocess
import tempfile
import time
from concurrent.futures import ThreadPoolExecutor

PROGRAM = os.path.abspath(os.environ["PROGRAM"])
MAX_FILE_SIZE = 128 << 20
TODAY = datetime.datetime.now(datetime.timezone.utc).date()
ZONE = "bl.example"


# Driving the server

@contextlib.contextmanager
def running_server(zone=ZONE, records="records.txt"):
    """Starts the server, with its log in log.txt, and kills it afterward. It isn't listening until
    `read_port` returns."""
    command = [PROGRAM, "--listen", "127.0.0.1:0", "--zone", zone, "--records", records]
    with open("log.txt", "w") as log, subprocess.Popen(
        command, stdin=subprocess.PIPE, stdout=subprocess.PIPE, stderr=log, text=True
    ) as server:
        try:
            yield server
        finally:
            server.kill()


def read_port(server):
    line = server.stdout.readline()
    assert line, f"the server ended with {server.wait()}: {read_log()}"
    return int(line.rpartition(":")[2])


def wait_until(is_done):
    deadline = time.monotonic() + 90
    while not is_done():
        assert time.monotonic() < deadline, f"gave up waiting, with this log:\n{read_log()}"
        time.sleep(0.1)


def read_log():
    with open("log.txt") as log:
        return log.read()


def log_lines_with(words):
    return [line for line in read_log().splitlines() if words in line]


def wait_for_log(words, times=1):
    wait_until(lambda: len(log_lines_with(words)) >= times)


def text_query(address, zone=ZONE):
    labels = ipaddress.ip_address(address).reverse_pointer.split(".")[:-2] + zone.split(".")
    name = b"".join(bytes([len(label)]) + label.encode() for label in labels)
    return struct.pack(">6H", 7, 0, 1, 0, 0, 0) + name + struct.pack(">BHH", 0, 16, 1)


def explain(port, address, zone=ZONE):
    """Returns the address's explanation, or None if it isn't listed."""
    query = text_query(address, zone)
    with socket.socket(type=socket.SOCK_DGRAM) as client:
        client.settimeout(30)
        client.connect(("127.0.0.1", port))
        client.send(query)
        reply = client.recv(512)
    if reply[3] == 3:
        return None
    assert reply[:8] == struct.pack(">4H", 7, 0x8400, 1, 1), reply
    return reply[len(query) + 13:].decode()


def replace_file(text):
    with open("records.new", "w") as file:
        file.write(text)
    os.replace("records.new", "records.txt")


def announce_exemption(server):
    replace_file(f"complaint a {TODAY} 192.0.2.1 malware\nexempt 192.0.2.1\n")
    server.send_signal(signal.SIGHUP)


def wait_for_exemption(port):
    wait_until(lambda: explain(port, "192.0.2.1") is None)


def days_ago(days):
    return TODAY - datetime.timedelta(days=days)


# Pipes, and changes during a load

def check_pipe_is_read_once():
    with running_server(records="/dev/stdin") as server:
        with server.stdin as pipe:
            pipe.write(f"complaint a {TODAY} 192.0.2.7 malware\n")
        port = read_port(server)
        time.sleep(3)
        assert read_log() == ""
        server.send_signal(signal.SIGHUP)
        wait_for_log("is a pipe, which can only be read once")
        assert explain(port, "192.0.2.7").startswith("malware: 1 complaint ")


def check_reload_during_startup():
    """The first file is a pipe, which holds the server in its first load until it's closed."""
    os.mkfifo("records.txt")
    with running_server() as server:
        with open("records.txt", "w") as pipe:
            print(f"complaint a {TODAY} 192.0.2.1 malware", file=pipe, flush=True)
            announce_exemption(server)
        wait_for_exemption(read_port(server))


def check_emptying_during_startup():
    """The first file is a pipe, so that the empty one is sure to arrive during the first load."""
    os.mkfifo("records.txt")
    with running_server() as server:
        with open("records.txt", "w") as pipe:
            pipe.write(f"complaint a {TODAY} 192.0.2.7 malware\n" * 2_500_000)
            replace_file("")
        port = read_port(server)
        wait_for_log("is empty")
        for ask_for_reload in [lambda: server.send_signal(signal.SIGHUP), lambda: replace_file("")]:
            refusal_count = len(log_lines_with("is empty"))
            ask_for_reload()
            wait_for_log("is empty", refusal_count + 1)
        assert explain(port, "192.0.2.7").startswith("malware: 1 complaint ")

        replace_file(f"complaint b {TODAY} 192.0.2.8 malware\n")
        wait_for_log("reload: done")
        assert explain(port, "192.0.2.7") is None
        assert explain(port, "192.0.2.8").startswith("malware: 1 complaint ")


def append_until(is_done):
    deadline = time.monotonic() + 90
    with open("records.txt", "a") as file:
        while not is_done():
            assert time.monotonic() < deadline, read_log()
            print("exempt 192.0.2.7", file=file, flush=True)
            time.sleep(0.01)


def check_appends_during_loads():
    """The file is nearly the largest, and gets many appends in the time that it takes to load."""
    replace_file(f"complaint a {TODAY} 192.0.2.7 malware\n" * 3_200_000)
    with running_server() as server:
        port = read_port(server)
        append_until(lambda: explain(port, "192.0.2.7") is None)

        # This one hasn't only grown, so its load is thrown away.
        replace_file(f"complaint b {TODAY} 192.0.2.8 malware\n" * 3_200_000)
        append_until(lambda: "a file changed while it was read" in read_log())
        assert explain(port, "192.0.2.8") is None


# The largest files

def write_largest_file():
    """Gives a third of the complaints to one address, a third to one network, and scatters the
    rest. One more, after them all, is dated in the future. Returns how many each third has."""
    mistyped = "complaint typo 9027-01-06 64:ff9b::192.0.2.1 malware\n"
    size = len(mistyped)
    with open("records.txt", "w") as file:
        for count in itertools.count():
            date = TODAY - datetime.timedelta(days=count % 10)
            neighbor = f"2001:db8::{count >> 16:x}:{count & 0xffff:x}"
            stranger = socket.inet_ntoa(struct.pack(">I", (10 << 24) + count * 256))
            lines = (f"complaint a{count} {date} 192.0.2.1 malware\n"
                     f"complaint b{count} {TODAY} {neighbor} phishing\n"
                     f"complaint c{count} {TODAY} {stranger} malware\n")
            if size + len(lines) > MAX_FILE_SIZE:
                file.write(mistyped + "\n" * (MAX_FILE_SIZE - size))
                return count
            size += file.write(lines)


def ask_from_many_clients(port, count):
    def check(_):
        assert explain(port, "192.0.2.1").startswith(f"malware: {count} complaints ")
        assert f": {count} complaints about {count} listed" in explain(port, "2001:db8::1:0:0")
        assert explain(port, "10.0.1.0").startswith("malware: 1 complaint ")
        assert explain(port, "64:ff9b::10.0.1.0").startswith("malware: 1 complaint ")
        assert explain(port, "192.0.2.2") is None

    with ThreadPoolExecutor(20) as pool:
        list(pool.map(check, range(1000)))


def send_damaged_queries(port, vandal):
    rng = random.Random(1)
    for _ in range(400):
        for _ in range(50):
            query = bytearray(text_query(rng.choice(["192.0.2.1", "2001:db8::1"])))
            for _ in range(rng.randint(1, 3)):
                query[rng.randrange(len(query))] = rng.randrange(256)
            size = rng.choice([len(query), rng.randrange(len(query)), rng.randrange(5000)])
            vandal.sendto(query[:size].ljust(size, b"\0"), ("127.0.0.1", port))
        assert explain(port, "127.0.0.2").startswith("test entry")


def check_largest_file():
    """The server answers many clients and damaged queries, reloads, and then stops cleanly."""
    count = write_largest_file()
    with running_server() as server:
        port = read_port(server)
        ask_from_many_clients(port, count)

        # This stays open, so that no later client gets its port and the replies meant for it.
        with socket.socket(type=socket.SOCK_DGRAM) as vandal:
            send_damaged_queries(port, vandal)
            announce_exemption(server)
            wait_for_exemption(port)
        server.terminate()
        assert server.wait(30) == 0

    latest = f"the latest is 9027-01-06, on line {3 * count + 1}"
    assert log_lines_with("future") == [f"future-dated complaints: 1; {latest}"], read_log()


def check_oversized_file_at_startup():
    replace_file("#" + "\n" * MAX_FILE_SIZE)
    with running_server() as server:
        assert server.wait(60) == 2


def check_size_limit_on_reload():
    complaint = f"complaint a {TODAY} 192.0.2.7 malware\n"

    def reload_with_exemption(server, size):
        replace_file(f"{complaint}exempt 192.0.2.7\n#".ljust(size - 1, "x") + "\n")
        server.send_signal(signal.SIGHUP)

    replace_file(complaint)
    with running_server() as server:
        port = read_port(server)
        reload_with_exemption(server, MAX_FILE_SIZE + 1)
        wait_for_log("it's too large")
        assert log_lines_with("reload: failed") and not log_lines_with("reload: done"), read_log()
        assert explain(port, "192.0.2.7").startswith("malware: 1 complaint ")

        reload_with_exemption(server, MAX_FILE_SIZE)
        wait_for_log("reload: done")
        assert explain(port, "192.0.2.7") is None


def write_largest_file_with_delistings(prefix):
    """Has 100,000 delistings, half of them for one wide network on different dates. Every other
    address in the /64 at `prefix` relapses. Returns how many do."""
    with open("records.txt", "w") as file:
        size = 0
        for index in range(50_000):
            size += file.write(f"delist {days_ago(2 + index)} ffff::/16\n"
                               f"delist {days_ago(1)} {prefix}::{index:x}:1\n")
        for count in itertools.count():
            pair = f"{prefix}::{count >> 16:x}:{count & 0xffff:x}"
            lines = (f"complaint a{count} {days_ago(2)} {pair}:0 malware\n"
                     f"complaint b{count} {days_ago(2)} {pair}:1 malware\n"
                     f"complaint c{count} {days_ago(1)} {pair}:0 malware\n")
            if size + len(lines) > MAX_FILE_SIZE:
                return count
            size += file.write(lines)


def check_many_delistings():
    """The zone and the network are the longest that there can be."""
    zone, prefix = "x." * 94 + "x", "ffff:ffff:ffff:ffff"
    count = write_largest_file_with_delistings(prefix)
    with running_server(zone) as server:
        port = read_port(server)
        network = f"network {prefix}::/64: {2 * count} complaints about {count} listed addresses"
        own, *rest = explain(port, f"{prefix}::7:0", zone).split("; ")
        expiry = f"expected to expire on {days_ago(-11)}"
        assert own.startswith("malware: 2 complaints "), own
        assert rest == [f"relapsed {days_ago(1)}", network, expiry], rest
        assert explain(port, f"{prefix}::7:1", zone) == f"{network}; {expiry}"


def replace_with_most_bad_lines(first_line):
    """Fills the largest file with the shortest line that's skipped. Returns how many there are."""
    bad_line = "complaint a b c d\n"
    count = (MAX_FILE_SIZE - len(first_line)) // len(bad_line)
    replace_file(first_line + bad_line * count)
    return count


def check_many_skipped_lines():
    count = replace_with_most_bad_lines(f"complaint a {TODAY} 192.0.2.1 malware\n")
    with running_server() as server:
        port = read_port(server)
        spoiled_count = 1 + replace_with_most_bad_lines(f"complaint a {TODAY} 192.0.2.1 Malware\n")
        wait_for_log(f"({spoiled_count}), the file would empty the list")
        assert explain(port, "192.0.2.1").startswith("malware: 1 complaint ")

        reason = "the date must be a real one, written as YYYY-MM-DD"
        expected = [f"skipped line {number}: {reason}" for number in range(2, 12)]
        expected.append(f"skipped complaint lines: {count}")
        assert log_lines_with("skipped") == expected, read_log()

        replace_with_most_bad_lines("")
        wait_for_log("reload: done")
        assert explain(port, "192.0.2.1") is None


CHECKS = [
    check_pipe_is_read_once,
    check_reload_during_startup,
    check_emptying_during_startup,
    check_appends_during_loads,
    check_largest_file,
    check_oversized_file_at_startup,
    check_size_limit_on_reload,
    check_many_delistings,
    check_many_skipped_lines,
]


def main():
    top = os.getcwd()
    for check in CHECKS:
        with tempfile.TemporaryDirectory(dir=top) as folder:
            os.chdir(folder)
            check()
            os.chdir(top)


if __name__ == "__main__":
    main()
