<!doctype html>
<html lang="en">
<head>
  <meta charset="utf-8">
  <meta name="viewport" content="width=device-width, initial-scale=1">
  <meta name="description" content="A Dahi Handi puzzle: build a human pyramid, break the pot and bring everyone down.">
  <link rel="icon" href="/pot.svg">
  <title>Reaching the Curd Pot</title>
  %SCRIPTS%
  %STYLES%
</head>
<body></body>
</html>
