<!doctype html>
<html lang="en">
<head>
  <meta charset="utf-8">
  <meta name="viewport" content="width=device-width, initial-scale=1">
  <meta name="description" content="A puzzle: rub a balloon, and make a guest’s hair stand up from across the room.">
  <link rel="icon" href="/icon.svg">
  <title>Static at the Party</title>
  %SCRIPTS%
  %STYLES%
</head>
<body></body>
</html>
