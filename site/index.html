<!doctype html>
<html lang="en">
<head>
  <meta charset="utf-8">
  <meta name="viewport" content="width=device-width, initial-scale=1">
  <title>The Breed Standard</title>
  <meta name="description" content="Write down what makes a perfect dog, ride an elevator a century forward, and meet what the breeders made of your words.">
  <link rel="icon" href="/icon.svg">
  %SCRIPTS%
  %STYLES%
</head>
<body></body>
</html>
