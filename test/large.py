#!/usr/bin/env python3
# Exports large messages that another mail library wrote, and checks the notes with another parser.
import os
import random
import subprocess
from email.mime.image import MIMEImage
from email.mime.multipart import MIMEMultipart
from email.mime.text import MIMEText
from html.parser import HTMLParser
from pathlib import Path
from urllib.parse import unquote


class Images(HTMLParser):
    def __init__(self, page):
        super().__init__()
        self.names = []
        self.feed(page)

    def handle_starttag(self, tag, attributes):
        if tag == "img":
            self.names.append(unquote(dict(attributes)["src"]))


# Every picture has the same name. The HTML skips the first, and refers to one past the last.
def check(folder, pictures, filler):
    message = MIMEMultipart("related")
    references = [f'<img src="cid:{at + 1}%40x">' for at in range(len(pictures))]
    message.attach(MIMEText(filler + "\n".join(references), "html", "utf-8"))
    for at, picture in enumerate(pictures):
        part = MIMEImage(picture, "png", name="crème.png")
        part["Content-ID"] = f"<{at}@x>"
        message.attach(part)

    Path(f"{folder}.eml").write_bytes(message.as_bytes())
    command = [os.environ["PROGRAM"], f"{folder}.eml", folder]
    report = subprocess.run(command, check=True, stdout=subprocess.PIPE).stdout.decode()

    files = {path.name: path.read_bytes() for path in Path(folder).iterdir()}
    *shown, placeholder = Images(files["note.html"].decode()).names
    assert [files[name] for name in shown] == pictures[1:]
    assert f'{placeholder} stands for "cid:{len(pictures)}%40x"' in report
    assert files[placeholder].startswith(b"<svg")
    assert report.endswith("kept as attachments:\n  crème.png\n")
    assert files["crème.png"] == pictures[0]
    assert len(files) == len(pictures) + 3


random.seed(1)
check("many", [b"picture %d" % at for at in range(10_500)], "")
check("heavy", [random.randbytes(10 << 20) for _ in range(5)], "<p style='color:red'>é</p>" * 200_000)
