WEBVTT

00:00:01.000 --> 00:00:02.000
<v Ann Lee>Shall we ask

00:00:02.000 --> 00:00:04.000
<v Ann Lee>we ask R&amp;D to ship on Friday?

00:00:04.000 --> 00:00:05.000
<v Ann Lee>on Friday?</v>
<v Bob>On Friday? No, no, that's too soon.</v>
