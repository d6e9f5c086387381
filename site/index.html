<!doctype html>
<html lang="en">
<head>
  <meta charset="utf-8">
  <meta name="viewport" content="width=device-width, initial-scale=1">
  <title>The Astounding Final Penny</title>
  <meta name="description" content="Scroll down a circus poster as a grocer adds up his bill, and pennies tumble into shillings.">
  <meta name="theme-color" content="#7a0e15">
  <link rel="icon" href="penny.svg">
  %SCRIPTS%
  %STYLES%
</head>
<body></body>
</html>
