# mailnote

Exports an HTML mail message as a local note that displays offline.

    stet build -o tmp/mailnote
    tmp/mailnote MESSAGE FOLDER
