<!doctype html>
<html lang="en">
<head>
  <meta charset="utf-8">
  <meta name="viewport" content="width=device-width, initial-scale=1">
  <meta name="description" content="Swim a pink river dolphin through a drowned forest, and find the way by her echoes.">
  <title>Clicks in the Flooded Forest</title>
  %SCRIPTS%
  %STYLES%
</head>
<body></body>
</html>
