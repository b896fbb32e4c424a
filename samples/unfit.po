# French, where 0 chooses form 0 too. Three messages don't fit their counts.
msgid ""
msgstr ""
"Language: fr\n"
"Content-Type: text/plain; charset=UTF-8\n"
"Plural-Forms: nplurals=2; plural=n > 1;\n"

msgid "%d page was added"
msgid_plural "%d pages were added"
msgstr[0] "Une page a été ajoutée"
msgstr[1] "%d pages ont été ajoutées"

msgid "%d file in %s"
msgid_plural "%d files in %s"
msgstr[0] "%d fichier"
msgstr[1] "%s : %d fichiers"

msgid "bit"
msgid_plural "bits"
msgstr[0] "bit"
msgstr[1] "%u bits"

# plurals: accept 1
msgid "%d file was changed"
msgid_plural "%d files were changed"
msgstr[0] "%d fichier a été modifié"
msgstr[1] "Plusieurs fichiers ont été modifiés"
