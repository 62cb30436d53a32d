From: Ann <ann@example.com>
Subject: Tomato soup
MIME-Version: 1.0
Content-Type: multipart/related; boundary=next

--next
Content-Type: text/html; charset=utf-8

<!doctype html>
<html>
<head></head>
<body>
<h1>Tomato soup</h1>
<p>Simmer until it's this color: <img src="cid:soup%40example.com"></p>
<p>Serve it like this: <img src="cid:bowl@example.com"></p>
<img src="https://example.com/opened.gif" width="1" height="1">
</body>
</html>
--next
Content-Type: image/png; name=soup.png
Content-ID: <soup@example.com>
Content-Transfer-Encoding: base64

iVBORw0KGgoAAAANSUhEUgAAAHgAAABQCAIAAABd+SbeAAAAg0lEQVR42u3QMQ0AAAgDsMnBCP4/
9OCCcDSpgma6OBAFokUjWrRoC6JFI1q0aAuiRSNatGhEi0a0aNGIFo1o0aIRLRrRokUjWjSiRYtG
tGhEixaNaNGIFi0a0aIRLVo0okUjWrRoRItGtGjRiBaNaNGiES0a0aJFI1o0okWLRrRoRP+xDPVT
QmTdjeQAAAAASUVORK5CYII=
--next
Content-Type: image/png; name=basil.png
Content-ID: <basil@example.com>
Content-Transfer-Encoding: base64

iVBORw0KGgoAAAANSUhEUgAAAHgAAABQCAIAAABd+SbeAAAAgklEQVR42u3QMQ0AAAgDsAnjRh2i
cUE4mlRB01MciALRohEtWrQF0aIRLVq0BdGiES1aNKJFI1q0aESLRrRo0YgWjWjRohEtGtGiRSNa
NKJFi0a0aESLFo1o0YgWLRrRohEtWjSiRSNatGhEi0a0aNGIFo1o0aIRLRrRokUjWjSi/1jvM49K
lbj6OAAAAABJRU5ErkJggg==
--next--
