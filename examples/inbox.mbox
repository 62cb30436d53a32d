From shop@example.com Mon Jan  4 10:00:00 2027
Message-ID: <receipt-1@example.com>
Date: Mon, 4 Jan 2027 10:00:00 +0000
From: Corner Shop <shop@example.com>
To: ann@example.com
Subject: Your receipt

Two leeks and an onion came to 2.50.

From bob@example.com Tue Jan  5 08:00:00 2027
Message-ID: <soup-1@example.com>
Date: Tue, 5 Jan 2027 08:00:00 +0000
From: Bob <bob@example.com>
To: ann@example.com
Subject: Leek soup
MIME-Version: 1.0
Content-Type: text/html; charset=utf-8

<p>It should look like this: <img src="cid:bowl@example.com"></p>

From shop@example.com Wed Jan  6 08:30:00 2027
Received: by backup.example.com; Wed, 6 Jan 2027 08:30:00 +0000
Message-ID: <receipt-1@example.com>
Date: Mon, 4 Jan 2027 10:00:00 +0000
From: Corner Shop <shop@example.com>
To: ann@example.com
Subject: Your receipt

Two leeks and an onion came to 2.50.
