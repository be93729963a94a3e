<!doctype html>
<html lang="en">
<head>
  <meta charset="utf-8">
  <meta name="viewport" content="width=device-width, initial-scale=1">
  <meta name="description" content="A juggling puzzle. Fill in the throws, while hats and umbrellas tossed from the crowd join the pattern.">
  <meta name="theme-color" content="#1d1022">
  <link rel="icon" href="hat.svg">
  <title>Whatever the Audience Throws</title>
  %SCRIPTS%
  %STYLES%
</head>
<body></body>
</html>
