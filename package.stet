stet 55

limits src/dollhouse/main.stet
  may edit $--out
