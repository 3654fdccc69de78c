#!/usr/bin/env python3
"""controller.py PORT: stands in for a flag or horn controller, and prints what it would do."""
import socket
import sys

link = socket.socket(socket.AF_INET, socket.SOCK_DGRAM)
link.bind(("127.0.0.1", int(sys.argv[1])))
print("listening on", link.getsockname()[1], flush=True)
answers = {}  # by id
newest = {}  # the highest signal number of each run

while True:
    datagram, sender = link.recvfrom(1024)
    message_id, command = datagram.decode().strip().split(" ", 1)
    run, signal, _attempt = message_id.split(".")
    if int(signal) < newest.get(run, 0):
        continue
    newest[run] = int(signal)
    if message_id not in answers and command != "check":
        print(command, flush=True)
        answers[message_id] = "done"
    if message_id in answers:
        link.sendto(f"{message_id} {answers[message_id]}\n".encode(), sender)
