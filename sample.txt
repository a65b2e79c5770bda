Clients/Acme/Invoices/001.pdf
Clients/Acme/notes.txt
Old stuff/
Photos/2019/beach.jpg
Photos/2019/dog.jpg
Photos/Photos/wedding.jpg
Pictures/2019/Beach.JPG
Pictures/cat.png
draft.doc
final.doc
