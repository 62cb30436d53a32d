#!/usr/bin/env python3
# Exports a large mailbox that another mail library wrote, and follows each link of its index.
import mailbox
import os
import random
import re
import subprocess
from email.mime.image import MIMEImage
from email.mime.multipart import MIMEMultipart
from email.mime.text import MIMEText
from pathlib import Path
from urllib.parse import unquote

COUNT = 2000


def picture(at):
    return random.Random(at).randbytes(5 << 20 if at % 500 == 0 else 5000)


# Every receipt has the same subject, and a picture with the same name and ID. Each two share a
# Message-ID, though they differ, and every tenth is delivered again at the end.
REPEATED = range(0, COUNT, 10)
box = mailbox.mbox("mail.mbox")
for delivery, at in enumerate([*range(COUNT), *REPEATED]):
    message = MIMEMultipart("related")
    message["Received"] = f"by mx{delivery}.example.com"
    message["Message-ID"] = f"<{at // 2}@example.com>"
    message["Subject"] = "Your receipt"
    message["Date"] = f"{1 + at % 2} Jan 2027 10:00:00 +0000"
    message.attach(MIMEText(f'<img src="cid:logo">\nFrom receipt {at}\n', "html"))
    logo = MIMEImage(picture(at), "png", name="logo.png")
    logo["Content-ID"] = "<logo>"
    message.attach(logo)
    box.add(message)
box.close()

command = [os.environ["PROGRAM"], "--mailbox", "mail.mbox", "notes"]
report = subprocess.run(command, check=True, stdout=subprocess.PIPE, umask=0).stdout.decode()
expected = "Saved 2,000 notes from 2,200 messages.\n\nDuplicates that were skipped:\n"
for place, at in enumerate(REPEATED, COUNT + 1):
    number = f"-{at // 2 + 1}" if at > 0 else ""
    expected += f"  message {place} is a copy of 2027-01-01 Your receipt{number}\n"
assert report == expected

moved = Path("notes").rename("moved")
links = re.findall(r'href="([^"]*)"', (moved / "index.html").read_text())
newest_first = [*range(1, COUNT, 2), *range(0, COUNT, 2)]
assert len(links) == COUNT and len(list(moved.iterdir())) == COUNT + 2
for link, at in zip(links, newest_first):
    page = moved / unquote(link)
    assert f'<img src="logo.png">\nFrom receipt {at}\n' in page.read_text()
    assert (page.parent / "logo.png").read_bytes() == picture(at)

for path in [moved, *moved.rglob("*")]:
    assert path.stat().st_mode & 0o777 == (0o700 if path.is_dir() else 0o600), path
