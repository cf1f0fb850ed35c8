#!/usr/bin/env python3
"""Checks that the built server keeps riders whose phones can't be reached for a while.

    stet build && slow/out_of_reach.py [SECONDS]

Run it from the project's top, on Linux. It takes 240 seconds unless it's given another time. Use
1100 to outlast the system's usual limit on resending a reply as well.

It's in Python because a phone is put out of reach by a packet filter on its own socket.
"""
import ctypes
import socket
import struct
import subprocess
import sys
import time

SO_ATTACH_FILTER, SO_DETACH_FILTER = 26, 27
DROP_EVERY_PACKET = ctypes.create_string_buffer(struct.pack("HBBI", 0x06, 0, 0, 0))  # return 0

AT_START = "at 12 Utrecht (Kromme Rijn)\nNEXT 34 56 78 (8650 m to the finish)\n"


class Phone:
    def __init__(self, port, lines):
        self.socket = socket.create_connection(("127.0.0.1", port), timeout=150)
        self.lines = self.socket.makefile()
        self.reply()
        for line in lines:
            self.send(line)
            self.reply()

    def send(self, line):
        self.socket.sendall(f"{line}\n".encode())

    def reply(self):
        text = ""
        for line in self.lines:
            text += line
            if line[0].isupper():
                break
        return text

    def lose_signal(self):
        # Otherwise the phone itself gives up on an unacknowledged request after 15 minutes.
        self.socket.setsockopt(socket.IPPROTO_TCP, socket.TCP_USER_TIMEOUT, 24 * 3600 * 1000)
        program = struct.pack("HP", 1, ctypes.addressof(DROP_EVERY_PACKET))
        self.socket.setsockopt(socket.SOL_SOCKET, SO_ATTACH_FILTER, program)

    def regain_signal(self):
        self.socket.setsockopt(socket.SOL_SOCKET, SO_DETACH_FILTER, 0)


def check(port, seconds):
    riding = Phone(port, ["12 34 56 78", "yes"])
    unanswered = Phone(port, ["12 34 56 78", "yes"])
    planning = Phone(port, ["12 34 56 78"])
    phones = [riding, unanswered, planning]
    for phone in phones:
        phone.lose_signal()

    # The filter lets this out, but the reply doesn't get in.
    unanswered.send("next")
    time.sleep(seconds)
    for phone in phones:
        phone.regain_signal()

    for phone in [riding, unanswered]:
        phone.send("next")
        assert phone.reply() == AT_START

    if seconds < 15 * 60:
        planning.send("yes")
        assert planning.reply() == AT_START


def main():
    seconds = int(sys.argv[1]) if len(sys.argv) > 1 else 240
    command = ["tmp/main", "--listen", "127.0.0.1:0", "--network", "sample-network.txt"]
    with subprocess.Popen(command, stdout=subprocess.PIPE, text=True) as server:
        try:
            check(int(server.stdout.readline().split(":")[-1]), seconds)
        finally:
            server.terminate()

    print(f"passed: riders were kept through {seconds} s out of reach")


main()
