<!doctype html>
<html lang="en">
<head>
  <meta charset="utf-8">
  <meta name="viewport" content="width=device-width, initial-scale=1">
  <title>When Two Jobs Meet</title>
  <meta name="description" content="Work out when two repeating jobs collide, why they do, and whether any delay will part them.">
  %SCRIPTS%
  %STYLES%
</head>
<body></body>
</html>
