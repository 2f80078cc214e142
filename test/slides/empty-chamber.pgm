P5 160 160 127
UUUUUUUUUUUUUUUUUUU}}UUUUUUUUUUUUUUUUUUUUUUUUUUUUUUUUUUUUUU}}UUUUUUUUUUUUUUUUUUUUUUUUUUUUUUUUUUUUUU}}UUUUUUUUUUUUUUUUUUUUUUUUUUUUUUUUUUUUUU}}UUUUUUUUUUUUUUUUUUUUUUUUUUUUUUUUUUUUUU}}UUUUUUUUUUUUUUUUUUUUUUUUUUUUUUUUUUUUUU}}UUUUUUUUUUUUUUUUUUUUUUUUUUUUUUUUUUUUUU}}UUUUUUUUUUUUUUUUUUUUUUUUUUUUUUUUUUUUUU}}UUUUUUUUUUUUUUUUUUUUUUUUUUUUUUUUUUUUUU}}UUUUUUUUUUUUUUUUUUUUUUUUUUUUUUUUUUUUUU}}UUUUUUUUUUUUUUUUUUUUUUUUUUUUUUUUUUUUUU}}UUUUUUUUUUUUUUUUUUUUUUUUUUUUUUUUUUUUUU}}UUUUUUUUUUUUUUUUUUUUUUUUUUUUUUUUUUUUUU}}UUUUUUUUUUUUUUUUUUUUUUUUUUUUUUUUUUUUUU}}UUUUUUUUUUUUUUUUUUUUUUUUUUUUUUUUUUUUUU}}UUUUUUUUUUUUUUUUUUUUUUUUUUUUUUUUUUUUUU}}UUUUUUUUUUUUUUUUUUUUUUUUUUUUUUUUUUUUUU}}UUUUUUUUUUUUUUUUUUUUUUUUUUUUUUUUUUUUUU}}UUUUUUUUUUUUUUUUUUUUUUUUUUUUUUUUUUUUUU}}UUUUUUUUUUUUUUUUUUUUUUUUUUUUUUUUUUUUUU}}UUUUUUUUUUUUUUUUUUUUUUUUUUUUUUUUUUUUUU}}UUUUUUUUUUUUUUUUUUUUUUUUUUUUUUUUUUUUUU}}UUUUUUUUUUUUUUUUUUUUUUUUUUUUUUUUUUUUUU}}UUUUUUUUUUUUUUUUUUUUUUUUUUUUUUUUUUUUUU}}UUUUUUUUUUUUUUUUUUUUUUUUUUUUUUUUUUUUUU}}UUUUUUUUUUUUUUUUUUUUUUUUUUUUUUUUUUUUUU}}UUUUUUUUUUUUUUUUUUUUUUUUUUUUUUUUUUUUUU}}UUUUUUUUUUUUUUUUUUUUUUUUUUUUUUUUUUUUUU}}UUUUUUUUUUUUUUUUUUUUUUUUUUUUUUUUUUUUUU}}UUUUUUUUUUUUUUUUUUUUUUUUUUUUUUUUUUUUUU}}UUUUUUUUUUUUUUUUUUUUUUUUUUUUUUUUUUUUUU}}UUUUUUUUUUUUUUUUUUUUUUUUUUUUUUUUUUUUUU}}UUUUUUUUUUUUUUUUUUUUUUUUUUUUUUUUUUUUUU}}UUUUUUUUUUUUUUUUUUUUUUUUUUUUUUUUUUUUUU}}UUUUUUUUUUUUUUUUUUUUUUUUUUUUUUUUUUUUUU}}UUUUUUUUUUUUUUUUUUUUUUUUUUUUUUUUUUUUUU}}UUUUUUUUUUUUUUUUUUUUUUUUUUUUUUUUUUUUUU}}UUUUUUUUUUUUUUUUUUUUUUUUUUUUUUUUUUUUUU}}UUUUUUUUUUUUUUUUUUUUUUUUUUUUUUUUUUUUUU}}UUUUUUUUUUUUUUUUUUUUUUUUUUUUUUUUUUUUUU}}UUUUUUUUUUUUUUUUUUUUUUUUUUUUUUUUUUUUUU}}UUUUUUUUUUUUUUUUUUUUUUUUUUUUUUUUUUUUUU}}UUUUUUUUUUUUUUUUUUUUUUUUUUUUUUUUUUUUUU}}UUUUUUUUUUUUUUUUUUUUUUUUUUUUUUUUUUUUUU}}UUUUUUUUUUUUUUUUUUUUUUUUUUUUUUUUUUUUUU}}UUUUUUUUUUUUUUUUUUUUUUUUUUUUUUUUUUUUUU}}UUUUUUUUUUUUUUUUUUUUUUUUUUUUUUUUUUUUUU}}UUUUUUUUUUUUUUUUUUUUUUUUUUUUUUUUUUUUUU}}UUUUUUUUUUUUUUUUUUUUUUUUUUUUUUUUUUUUUU}}UUUUUUUUUUUUUUUUUUUUUUUUUUUUUUUUUUUUUU}}UUUUUUUUUUUUUUUUUUUUUUUUUUUUUUUUUUUUUU}}UUUUUUUUUUUUUUUUUUUUUUUUUUUUUUUUUUUUUU}}UUUUUUUUUUUUUUUUUUUUUUUUUUUUUUUUUUUUUU}}UUUUUUUUUUUUUUUUUUUUUUUUUUUUUUUUUUUUUU}}UUUUUUUUUUUUUUUUUUUUUUUUUUUUUUUUUUUUUU}}UUUUUUUUUUUUUUUUUUUUUUUUUUUUUUUUUUUUUU}}UUUUUUUUUUUUUUUUUUUUUUUUUUUUUUUUUUUUUU}}UUUUUUUUUUUUUUUUUUUUUUUUUUUUUUUUUUUUUU}}UUUUUUUUUUUUUUUUUUUUUUUUUUUUUUUUUUUUUU}}UUUUUUUUUUUUUUUUUUUUUUUUUUUUUUUUUUUUUU}}UUUUUUUUUUUUUUUUUUUUUUUUUUUUUUUUUUUUUU}}UUUUUUUUUUUUUUUUUUUUUUUUUUUUUUUUUUUUUU}}UUUUUUUUUUUUUUUUUUUUUUUUUUUUUUUUUUUUUU}}UUUUUUUUUUUUUUUUUUUUUUUUUUUUUUUUUUUUUU}}UUUUUUUUUUUUUUUUUUUUUUUUUUUUUUUUUUUUUU}}UUUUUUUUUUUUUUUUUUUUUUUUUUUUUUUUUUUUUU}}UUUUUUUUUUUUUUUUUUUUUUUUUUUUUUUUUUUUUU}}UUUUUUUUUUUUUUUUUUUUUUUUUUUUUUUUUUUUUU}}UUUUUUUUUUUUUUUUUUUUUUUUUUUUUUUUUUUUUU}}UUUUUUUUUUUUUUUUUUUUUUUUUUUUUUUUUUUUUU}}UUUUUUUUUUUUUUUUUUUUUUUUUUUUUUUUUUUUUU}}UUUUUUUUUUUUUUUUUUUUUUUUUUUUUUUUUUUUUU}}UUUUUUUUUUUUUUUUUUUUUUUUUUUUUUUUUUUUUU}}UUUUUUUUUUUUUUUUUUUUUUUUUUUUUUUUUUUUUU}}UUUUUUUUUUUUUUUUUUUUUUUUUUUUUUUUUUUUUU}}UUUUUUUUUUUUUUUUUUUUUUUUUUUUUUUUUUUUUU}}UUUUUUUUUUUUUUUUUUU}}}}}}}}}}}}}}}}}}}}}}}}}}}}}}}}}}}}}}}}}}}}}}}}}}}}}}}}}}}}}}}}}}}}}}}}}}}}}}}}}}}}}}}}}}}}}}}}}}}}}}}}}}}}}}}}}}}}}}}}}}}}}}}}}}}}}}}}}}}}}}}}}}}}}}}}}}}}}}}}}}}}}}}}}}}}}}}}}}}}}}}}}}}}}}}}}}}}}}}}}}}}}}}}}}}}}}}}}}}}}}}}}}}}}}}}}}}}}}}}}}}}}}}}}}}}}}}}}}}}}}}}}}}}}}}}}}}}}}}}}}}}}}}}}}}}}}}}}}}}}}}}}}}}}}}}}}}}}}}}UUUUUUUUUUUUUUUUUUU}}UUUUUUUUUUUUUUUUUUUUUUUUUUUUUUUUUUUUUU}}UUUUUUUUUUUUUUUUUUUUUUUUUUUUUUUUUUUUUU}}UUUUUUUUUUUUUUUUUUUUUUUUUUUUUUUUUUUUUU}}UUUUUUUUUUUUUUUUUUUUUUUUUUUUUUUUUUUUUU}}UUUUUUUUUUUUUUUUUUUUUUUUUUUUUUUUUUUUUU}}UUUUUUUUUUUUUUUUUUUUUUUUUUUUUUUUUUUUUU}}UUUUUUUUUUUUUUUUUUUUUUUUUUUUUUUUUUUUUU}}UUUUUUUUUUUUUUUUUUUUUUUUUUUUUUUUUUUUUU}}UUUUUUUUUUUUUUUUUUUUUUUUUUUUUUUUUUUUUU}}UUUUUUUUUUUUUUUUUUUUUUUUUUUUUUUUUUUUUU}}UUUUUUUUUUUUUUUUUUUUUUUUUUUUUUUUUUUUUU}}UUUUUUUUUUUUUUUUUUUUUUUUUUUUUUUUUUUUUU}}UUUUUUUUUUUUUUUUUUUUUUUUUUUUUUUUUUUUUU}}UUUUUUUUUUUUUUUUUUUUUUUUUUUUUUUUUUUUUU}}UUUUUUUUUUUUUUUUUUUUUUUUUUUUUUUUUUUUUU}}UUUUUUUUUUUUUUUUUUUUUUUUUUUUUUUUUUUUUU}}UUUUUUUUUUUUUUUUUUUUUUUUUUUUUUUUUUUUUU}}UUUUUUUUUUUUUUUUUUUUUUUUUUUUUUUUUUUUUU}}UUUUUUUUUUUUUUUUUUUUUUUUUUUUUUUUUUUUUU}}UUUUUUUUUUUUUUUUUUUUUUUUUUUUUUUUUUUUUU}}UUUUUUUUUUUUUUUUUUUUUUUUUUUUUUUUUUUUUU}}UUUUUUUUUUUUUUUUUUUUUUUUUUUUUUUUUUUUUU}}UUUUUUUUUUUUUUUUUUUUUUUUUUUUUUUUUUUUUU}}UUUUUUUUUUUUUUUUUUUUUUUUUUUUUUUUUUUUUU}}UUUUUUUUUUUUUUUUUUUUUUUUUUUUUUUUUUUUUU}}UUUUUUUUUUUUUUUUUUUUUUUUUUUUUUUUUUUUUU}}UUUUUUUUUUUUUUUUUUUUUUUUUUUUUUUUUUUUUU}}UUUUUUUUUUUUUUUUUUUUUUUUUUUUUUUUUUUUUU}}UUUUUUUUUUUUUUUUUUUUUUUUUUUUUUUUUUUUUU}}UUUUUUUUUUUUUUUUUUUUUUUUUUUUUUUUUUUUUU}}UUUUUUUUUUUUUUUUUUUUUUUUUUUUUUUUUUUUUU}}UUUUUUUUUUUUUUUUUUUUUUUUUUUUUUUUUUUUUU}}UUUUUUUUUUUUUUUUUUUUUUUUUUUUUUUUUUUUUU}}UUUUUUUUUUUUUUUUUUUUUUUUUUUUUUUUUUUUUU}}UUUUUUUUUUUUUUUUUUUUUUUUUUUUUUUUUUUUUU}}UUUUUUUUUUUUUUUUUUUUUUUUUUUUUUUUUUUUUU}}UUUUUUUUUUUUUUUUUUUUUUUUUUUUUUUUUUUUUU}}UUUUUUUUUUUUUUUUUUUUUUUUUUUUUUUUUUUUUU}}UUUUUUUUUUUUUUUUUUUUUUUUUUUUUUUUUUUUUU}}UUUUUUUUUUUUUUUUUUUUUUUUUUUUUUUUUUUUUU}}UUUUUUUUUUUUUUUUUUUUUUUUUUUUUUUUUUUUUU}}UUUUUUUUUUUUUUUUUUUUUUUUUUUUUUUUUUUUUU}}UUUUUUUUUUUUUUUUUUUUUUUUUUUUUUUUUUUUUU}}UUUUUUUUUUUUUUUUUUUUUUUUUUUUUUUUUUUUUU}}UUUUUUUUUUUUUUUUUUUUUUUUUUUUUUUUUUUUUU}}UUUUUUUUUUUUUUUUUUUUUUUUUUUUUUUUUUUUUU}}UUUUUUUUUUUUUUUUUUUUUUUUUUUUUUUUUUUUUU}}UUUUUUUUUUUUUUUUUUUUUUUUUUUUUUUUUUUUUU}}UUUUUUUUUUUUUUUUUUUUUUUUUUUUUUUUUUUUUU}}UUUUUUUUUUUUUUUUUUUUUUUUUUUUUUUUUUUUUU}}UUUUUUUUUUUUUUUUUUUUUUUUUUUUUUUUUUUUUU}}UUUUUUUUUUUUUUUUUUUUUUUUUUUUUUUUUUUUUU}}UUUUUUUUUUUUUUUUUUUUUUUUUUUUUUUUUUUUUU}}UUUUUUUUUUUUUUUUUUUUUUUUUUUUUUUUUUUUUU}}UUUUUUUUUUUUUUUUUUUUUUUUUUUUUUUUUUUUUU}}UUUUUUUUUUUUUUUUUUUUUUUUUUUUUUUUUUUUUU}}UUUUUUUUUUUUUUUUUUUUUUUUUUUUUUUUUUUUUU}}UUUUUUUUUUUUUUUUUUUUUUUUUUUUUUUUUUUUUU}}UUUUUUUUUUUUUUUUUUUUUUUUUUUUUUUUUUUUUU}}UUUUUUUUUUUUUUUUUUUUUUUUUUUUUUUUUUUUUU}}UUUUUUUUUUUUUUUUUUUUUUUUUUUUUUUUUUUUUU}}UUUUUUUUUUUUUUUUUUUUUUUUUUUUUUUUUUUUUU}}UUUUUUUUUUUUUUUUUUUUUUUUUUUUUUUUUUUUUU}}UUUUUUUUUUUUUUUUUUUUUUUUUUUUUUUUUUUUUU}}UUUUUUUUUUUUUUUUUUUUUUUUUUUUUUUUUUUUUU}}UUUUUUUUUUUUUUUUUUUUUUUUUUUUUUUUUUUUUU}}UUUUUUUUUUUUUUUUUUUUUUUUUUUUUUUUUUUUUU}}UUUUUUUUUUUUUUUUUUUUUUUUUUUUUUUUUUUUUU}}UUUUUUUUUUUUUUUUUUUUUUUUUUUUUUUUUUUUUU}}UUUUUUUUUUUUUUUUUUUUUUUUUUUUUUUUUUUUUU}}UUUUUUUUUUUUUUUUUUUUUUUUUUUUUUUUUUUUUU}}UUUUUUUUUUUUUUUUUUUUUUUUUUUUUUUUUUUUUU}}UUUUUUUUUUUUUUUUUUUUUUUUUUUUUUUUUUUUUU}}UUUUUUUUUUUUUUUUUUUUUUUUUUUUUUUUUUUUUU}}UUUUUUUUUUUUUUUUUUUUUUUUUUUUUUUUUUUUUU}}UUUUUUUUUUUUUUUUUUUUUUUUUUUUUUUUUUUUUU}}UUUUUUUUUUUUUUUUUUUUUUUUUUUUUUUUUUUUUU}}UUUUUUUUUUUUUUUUUUUUUUUUUUUUUUUUUUUUUU}}UUUUUUUUUUUUUUUUUUUUUUUUUUUUUUUUUUUUUU}}UUUUUUUUUUUUUUUUUUUUUUUUUUUUUUUUUUUUUU}}UUUUUUUUUUUUUUUUUUUUUUUUUUUUUUUUUUUUUU}}UUUUUUUUUUUUUUUUUUUUUUUUUUUUUUUUUUUUUU}}UUUUUUUUUUUUUUUUUUUUUUUUUUUUUUUUUUUUUU}}UUUUUUUUUUUUUUUUUUUUUUUUUUUUUUUUUUUUUU}}UUUUUUUUUUUUUUUUUUUUUUUUUUUUUUUUUUUUUU}}UUUUUUUUUUUUUUUUUUUUUUUUUUUUUUUUUUUUUU}}UUUUUUUUUUUUUUUUUUUUUUUUUUUUUUUUUUUUUU}}UUUUUUUUUUUUUUUUUUUUUUUUUUUUUUUUUUUUUU}}UUUUUUUUUUUUUUUUUUUUUUUUUUUUUUUUUUUUUU}}UUUUUUUUUUUUUUUUUUUUUUUUUUUUUUUUUUUUUU}}UUUUUUUUUUUUUUUUUUUUUUUUUUUUUUUUUUUUUU}}UUUUUUUUUUUUUUUUUUUUUUUUUUUUUUUUUUUUUU}}UUUUUUUUUUUUUUUUUUUUUUUUUUUUUUUUUUUUUU}}UUUUUUUUUUUUUUUUUUUUUUUUUUUUUUUUUUUUUU}}UUUUUUUUUUUUUUUUUUUUUUUUUUUUUUUUUUUUUU}}UUUUUUUUUUUUUUUUUUUUUUUUUUUUUUUUUUUUUU}}UUUUUUUUUUUUUUUUUUUUUUUUUUUUUUUUUUUUUU}}UUUUUUUUUUUUUUUUUUUUUUUUUUUUUUUUUUUUUU}}UUUUUUUUUUUUUUUUUUUUUUUUUUUUUUUUUUUUUU}}UUUUUUUUUUUUUUUUUUUUUUUUUUUUUUUUUUUUUU}}UUUUUUUUUUUUUUUUUUUUUUUUUUUUUUUUUUUUUU}}UUUUUUUUUUUUUUUUUUUUUUUUUUUUUUUUUUUUUU}}UUUUUUUUUUUUUUUUUUUUUUUUUUUUUUUUUUUUUU}}UUUUUUUUUUUUUUUUUUUUUUUUUUUUUUUUUUUUUU}}UUUUUUUUUUUUUUUUUUUUUUUUUUUUUUUUUUUUUU}}UUUUUUUUUUUUUUUUUUUUUUUUUUUUUUUUUUUUUU}}UUUUUUUUUUUUUUUUUUUUUUUUUUUUUUUUUUUUUU}}UUUUUUUUUUUUUUUUUUUUUUUUUUUUUUUUUUUUUU}}UUUUUUUUUUUUUUUUUUUUUUUUUUUUUUUUUUUUUU}}UUUUUUUUUUUUUUUUUUUUUUUUUUUUUUUUUUUUUU}}UUUUUUUUUUUUUUUUUUUUUUUUUUUUUUUUUUUUUU}}UUUUUUUUUUUUUUUUUUUUUUUUUUUUUUUUUUUUUU}}UUUUUUUUUUUUUUUUUUUUUUUUUUUUUUUUUUUUUU}}UUUUUUUUUUUUUUUUUUUUUUUUUUUUUUUUUUUUUU}}UUUUUUUUUUUUUUUUUUUUUUUUUUUUUUUUUUUUUU}}UUUUUUUUUUUUUUUUUUUUUUUUUUUUUUUUUUUUUU}}UUUUUUUUUUUUUUUUUUUUUUUUUUUUUUUUUUUUUU}}UUUUUUUUUUUUUUUUUUUUUUUUUUUUUUUUUUUUUU}}UUUUUUUUUUUUUUUUUUUUUUUUUUUUUUUUUUUUUU}}UUUUUUUUUUUUUUUUUUUUUUUUUUUUUUUUUUUUUU}}UUUUUUUUUUUUUUUUUUUUUUUUUUUUUUUUUUUUUU}}UUUUUUUUUUUUUUUUUUUUUUUUUUUUUUUUUUUUUU}}UUUUUUUUUUUUUUUUUUUUUUUUUUUUUUUUUUUUUU}}UUUUUUUUUUUUUUUUUUUUUUUUUUUUUUUUUUUUUU}}UUUUUUUUUUUUUUUUUUUUUUUUUUUUUUUUUUUUUU}}UUUUUUUUUUUUUUUUUUUUUUUUUUUUUUUUUUUUUU}}UUUUUUUUUUUUUUUUUUUUUUUUUUUUUUUUUUUUUU}}UUUUUUUUUUUUUUUUUUUUUUUUUUUUUUUUUUUUUU}}UUUUUUUUUUUUUUUUUUUUUUUUUUUUUUUUUUUUUU}}UUUUUUUUUUUUUUUUUUUUUUUUUUUUUUUUUUUUUU}}UUUUUUUUUUUUUUUUUUUUUUUUUUUUUUUUUUUUUU}}UUUUUUUUUUUUUUUUUUUUUUUUUUUUUUUUUUUUUU}}UUUUUUUUUUUUUUUUUUUUUUUUUUUUUUUUUUUUUU}}UUUUUUUUUUUUUUUUUUUUUUUUUUUUUUUUUUUUUU}}UUUUUUUUUUUUUUUUUUUUUUUUUUUUUUUUUUUUUU}}UUUUUUUUUUUUUUUUUUUUUUUUUUUUUUUUUUUUUU}}UUUUUUUUUUUUUUUUUUUUUUUUUUUUUUUUUUUUUU}}UUUUUUUUUUUUUUUUUUUUUUUUUUUUUUUUUUUUUU}}UUUUUUUUUUUUUUUUUUUUUUUUUUUUUUUUUUUUUU}}UUUUUUUUUUUUUUUUUUUUUUUUUUUUUUUUUUUUUU}}UUUUUUUUUUUUUUUUUUUUUUUUUUUUUUUUUUUUUU}}UUUUUUUUUUUUUUUUUUUUUUUUUUUUUUUUUUUUUU}}UUUUUUUUUUUUUUUUUUUUUUUUUUUUUUUUUUUUUU}}UUUUUUUUUUUUUUUUUUUUUUUUUUUUUUUUUUUUUU}}UUUUUUUUUUUUUUUUUUUUUUUUUUUUUUUUUUUUUU}}UUUUUUUUUUUUUUUUUUUUUUUUUUUUUUUUUUUUUU}}UUUUUUUUUUUUUUUUUUUUUUUUUUUUUUUUUUUUUU}}UUUUUUUUUUUUUUUUUUUUUUUUUUUUUUUUUUUUUU}}UUUUUUUUUUUUUUUUUUUUUUUUUUUUUUUUUUUUUU}}UUUUUUUUUUUUUUUUUUUUUUUUUUUUUUUUUUUUUU}}UUUUUUUUUUUUUUUUUUUUUUUUUUUUUUUUUUUUUU}}UUUUUUUUUUUUUUUUUUU}}}}}}}}}}}}}}}}}}}}}}}}}}}}}}}}}}}}}}}}}}}}}}}}}}}}}}}}}}}}}}}}}}}}}}}}}}}}}}}}}}}}}}}}}}}}}}}}}}}}}}}}}}}}}}}}}}}}}}}}}}}}}}}}}}}}}}}}}}}}}}}}}}}}}}}}}}}}}}}}}}}}}}}}}}}}}}}}}}}}}}}}}}}}}}}}}}}}}}}}}}}}}}}}}}}}}}}}}}}}}}}}}}}}}}}}}}}}}}}}}}}}}}}}}}}}}}}}}}}}}}}}}}}}}}}}}}}}}}}}}}}}}}}}}}}}}}}}}}}}}}}}}}}}}}}}}}}}}}}}UUUUUUUUUUUUUUUUUUU}}UUUUUUUUUUUUUUUUUUUUUUUUUUUUUUUUUUUUUU}}UUUUUUUUUUUUUUUUUUUUUUUUUUUUUUUUUUUUUU}}UUUUUUUUUUUUUUUUUUUUUUUUUUUUUUUUUUUUUU}}UUUUUUUUUUUUUUUUUUUUUUUUUUUUUUUUUUUUUU}}UUUUUUUUUUUUUUUUUUUUUUUUUUUUUUUUUUUUUU}}UUUUUUUUUUUUUUUUUUUUUUUUUUUUUUUUUUUUUU}}UUUUUUUUUUUUUUUUUUUUUUUUUUUUUUUUUUUUUU}}UUUUUUUUUUUUUUUUUUUUUUUUUUUUUUUUUUUUUU}}UUUUUUUUUUUUUUUUUUUUUUUUUUUUUUUUUUUUUU}}UUUUUUUUUUUUUUUUUUUUUUUUUUUUUUUUUUUUUU}}UUUUUUUUUUUUUUUUUUUUUUUUUUUUUUUUUUUUUU}}UUUUUUUUUUUUUUUUUUUUUUUUUUUUUUUUUUUUUU}}UUUUUUUUUUUUUUUUUUUUUUUUUUUUUUUUUUUUUU}}UUUUUUUUUUUUUUUUUUUUUUUUUUUUUUUUUUUUUU}}UUUUUUUUUUUUUUUUUUUUUUUUUUUUUUUUUUUUUU}}UUUUUUUUUUUUUUUUUUUUUUUUUUUUUUUUUUUUUU}}UUUUUUUUUUUUUUUUUUUUUUUUUUUUUUUUUUUUUU}}UUUUUUUUUUUUUUUUUUUUUUUUUUUUUUUUUUUUUU}}UUUUUUUUUUUUUUUUUUUUUUUUUUUUUUUUUUUUUU}}UUUUUUUUUUUUUUUUUUUUUUUUUUUUUUUUUUUUUU}}UUUUUUUUUUUUUUUUUUUUUUUUUUUUUUUUUUUUUU}}UUUUUUUUUUUUUUUUUUUUUUUUUUUUUUUUUUUUUU}}UUUUUUUUUUUUUUUUUUUUUUUUUUUUUUUUUUUUUU}}UUUUUUUUUUUUUUUUUUUUUUUUUUUUUUUUUUUUUU}}UUUUUUUUUUUUUUUUUUUUUUUUUUUUUUUUUUUUUU}}UUUUUUUUUUUUUUUUUUUUUUUUUUUUUUUUUUUUUU}}UUUUUUUUUUUUUUUUUUUUUUUUUUUUUUUUUUUUUU}}UUUUUUUUUUUUUUUUUUUUUUUUUUUUUUUUUUUUUU}}UUUUUUUUUUUUUUUUUUUUUUUUUUUUUUUUUUUUUU}}UUUUUUUUUUUUUUUUUUUUUUUUUUUUUUUUUUUUUU}}UUUUUUUUUUUUUUUUUUUUUUUUUUUUUUUUUUUUUU}}UUUUUUUUUUUUUUUUUUUUUUUUUUUUUUUUUUUUUU}}UUUUUUUUUUUUUUUUUUUUUUUUUUUUUUUUUUUUUU}}UUUUUUUUUUUUUUUUUUUUUUUUUUUUUUUUUUUUUU}}UUUUUUUUUUUUUUUUUUUUUUUUUUUUUUUUUUUUUU}}UUUUUUUUUUUUUUUUUUUUUUUUUUUUUUUUUUUUUU}}UUUUUUUUUUUUUUUUUUUUUUUUUUUUUUUUUUUUUU}}UUUUUUUUUUUUUUUUUUUUUUUUUUUUUUUUUUUUUU}}UUUUUUUUUUUUUUUUUUUUUUUUUUUUUUUUUUUUUU}}UUUUUUUUUUUUUUUUUUUUUUUUUUUUUUUUUUUUUU}}UUUUUUUUUUUUUUUUUUUUUUUUUUUUUUUUUUUUUU}}UUUUUUUUUUUUUUUUUUUUUUUUUUUUUUUUUUUUUU}}UUUUUUUUUUUUUUUUUUUUUUUUUUUUUUUUUUUUUU}}UUUUUUUUUUUUUUUUUUUUUUUUUUUUUUUUUUUUUU}}UUUUUUUUUUUUUUUUUUUUUUUUUUUUUUUUUUUUUU}}UUUUUUUUUUUUUUUUUUUUUUUUUUUUUUUUUUUUUU}}UUUUUUUUUUUUUUUUUUUUUUUUUUUUUUUUUUUUUU}}UUUUUUUUUUUUUUUUUUUUUUUUUUUUUUUUUUUUUU}}UUUUUUUUUUUUUUUUUUUUUUUUUUUUUUUUUUUUUU}}UUUUUUUUUUUUUUUUUUUUUUUUUUUUUUUUUUUUUU}}UUUUUUUUUUUUUUUUUUUUUUUUUUUUUUUUUUUUUU}}UUUUUUUUUUUUUUUUUUUUUUUUUUUUUUUUUUUUUU}}UUUUUUUUUUUUUUUUUUUUUUUUUUUUUUUUUUUUUU}}UUUUUUUUUUUUUUUUUUUUUUUUUUUUUUUUUUUUUU}}UUUUUUUUUUUUUUUUUUUUUUUUUUUUUUUUUUUUUU}}UUUUUUUUUUUUUUUUUUUUUUUUUUUUUUUUUUUUUU}}UUUUUUUUUUUUUUUUUUUUUUUUUUUUUUUUUUUUUU}}UUUUUUUUUUUUUUUUUUUUUUUUUUUUUUUUUUUUUU}}UUUUUUUUUUUUUUUUUUUUUUUUUUUUUUUUUUUUUU}}UUUUUUUUUUUUUUUUUUUUUUUUUUUUUUUUUUUUUU}}UUUUUUUUUUUUUUUUUUUUUUUUUUUUUUUUUUUUUU}}UUUUUUUUUUUUUUUUUUUUUUUUUUUUUUUUUUUUUU}}UUUUUUUUUUUUUUUUUUUUUUUUUUUUUUUUUUUUUU}}UUUUUUUUUUUUUUUUUUUUUUUUUUUUUUUUUUUUUU}}UUUUUUUUUUUUUUUUUUUUUUUUUUUUUUUUUUUUUU}}UUUUUUUUUUUUUUUUUUUUUUUUUUUUUUUUUUUUUU}}UUUUUUUUUUUUUUUUUUUUUUUUUUUUUUUUUUUUUU}}UUUUUUUUUUUUUUUUUUUUUUUUUUUUUUUUUUUUUU}}UUUUUUUUUUUUUUUUUUUUUUUUUUUUUUUUUUUUUU}}UUUUUUUUUUUUUUUUUUUUUUUUUUUUUUUUUUUUUU}}UUUUUUUUUUUUUUUUUUUUUUUUUUUUUUUUUUUUUU}}UUUUUUUUUUUUUUUUUUUUUUUUUUUUUUUUUUUUUU}}UUUUUUUUUUUUUUUUUUUUUUUUUUUUUUUUUUUUUU}}UUUUUUUUUUUUUUUUUUUUUUUUUUUUUUUUUUUUUU}}UUUUUUUUUUUUUUUUUUUUUUUUUUUUUUUUUUUUUU}}UUUUUUUUUUUUUUUUUUUUUUUUUUUUUUUUUUUUUU}}UUUUUUUUUUUUUUUUUUUUUUUUUUUUUUUUUUUUUU}}UUUUUUUUUUUUUUUUUUUUUUUUUUUUUUUUUUUUUU}}UUUUUUUUUUUUUUUUUUUUUUUUUUUUUUUUUUUUUU}}UUUUUUUUUUUUUUUUUUUUUUUUUUUUUUUUUUUUUU}}UUUUUUUUUUUUUUUUUUUUUUUUUUUUUUUUUUUUUU}}UUUUUUUUUUUUUUUUUUUUUUUUUUUUUUUUUUUUUU}}UUUUUUUUUUUUUUUUUUUUUUUUUUUUUUUUUUUUUU}}UUUUUUUUUUUUUUUUUUUUUUUUUUUUUUUUUUUUUU}}UUUUUUUUUUUUUUUUUUUUUUUUUUUUUUUUUUUUUU}}UUUUUUUUUUUUUUUUUUUUUUUUUUUUUUUUUUUUUU}}UUUUUUUUUUUUUUUUUUUUUUUUUUUUUUUUUUUUUU}}UUUUUUUUUUUUUUUUUUUUUUUUUUUUUUUUUUUUUU}}UUUUUUUUUUUUUUUUUUUUUUUUUUUUUUUUUUUUUU}}UUUUUUUUUUUUUUUUUUUUUUUUUUUUUUUUUUUUUU}}UUUUUUUUUUUUUUUUUUUUUUUUUUUUUUUUUUUUUU}}UUUUUUUUUUUUUUUUUUUUUUUUUUUUUUUUUUUUUU}}UUUUUUUUUUUUUUUUUUUUUUUUUUUUUUUUUUUUUU}}UUUUUUUUUUUUUUUUUUUUUUUUUUUUUUUUUUUUUU}}UUUUUUUUUUUUUUUUUUUUUUUUUUUUUUUUUUUUUU}}UUUUUUUUUUUUUUUUUUUUUUUUUUUUUUUUUUUUUU}}UUUUUUUUUUUUUUUUUUUUUUUUUUUUUUUUUUUUUU}}UUUUUUUUUUUUUUUUUUUUUUUUUUUUUUUUUUUUUU}}UUUUUUUUUUUUUUUUUUUUUUUUUUUUUUUUUUUUUU}}UUUUUUUUUUUUUUUUUUUUUUUUUUUUUUUUUUUUUU}}UUUUUUUUUUUUUUUUUUUUUUUUUUUUUUUUUUUUUU}}UUUUUUUUUUUUUUUUUUUUUUUUUUUUUUUUUUUUUU}}UUUUUUUUUUUUUUUUUUUUUUUUUUUUUUUUUUUUUU}}UUUUUUUUUUUUUUUUUUUUUUUUUUUUUUUUUUUUUU}}UUUUUUUUUUUUUUUUUUUUUUUUUUUUUUUUUUUUUU}}UUUUUUUUUUUUUUUUUUUUUUUUUUUUUUUUUUUUUU}}UUUUUUUUUUUUUUUUUUUUUUUUUUUUUUUUUUUUUU}}UUUUUUUUUUUUUUUUUUUUUUUUUUUUUUUUUUUUUU}}UUUUUUUUUUUUUUUUUUUUUUUUUUUUUUUUUUUUUU}}UUUUUUUUUUUUUUUUUUUUUUUUUUUUUUUUUUUUUU}}UUUUUUUUUUUUUUUUUUUUUUUUUUUUUUUUUUUUUU}}UUUUUUUUUUUUUUUUUUUUUUUUUUUUUUUUUUUUUU}}UUUUUUUUUUUUUUUUUUUUUUUUUUUUUUUUUUUUUU}}UUUUUUUUUUUUUUUUUUUUUUUUUUUUUUUUUUUUUU}}UUUUUUUUUUUUUUUUUUUUUUUUUUUUUUUUUUUUUU}}UUUUUUUUUUUUUUUUUUUUUUUUUUUUUUUUUUUUUU}}UUUUUUUUUUUUUUUUUUUUUUUUUUUUUUUUUUUUUU}}UUUUUUUUUUUUUUUUUUUUUUUUUUUUUUUUUUUUUU}}UUUUUUUUUUUUUUUUUUUUUUUUUUUUUUUUUUUUUU}}UUUUUUUUUUUUUUUUUUUUUUUUUUUUUUUUUUUUUU}}UUUUUUUUUUUUUUUUUUUUUUUUUUUUUUUUUUUUUU}}UUUUUUUUUUUUUUUUUUUUUUUUUUUUUUUUUUUUUU}}UUUUUUUUUUUUUUUUUUUUUUUUUUUUUUUUUUUUUU}}UUUUUUUUUUUUUUUUUUUUUUUUUUUUUUUUUUUUUU}}UUUUUUUUUUUUUUUUUUUUUUUUUUUUUUUUUUUUUU}}UUUUUUUUUUUUUUUUUUUUUUUUUUUUUUUUUUUUUU}}UUUUUUUUUUUUUUUUUUUUUUUUUUUUUUUUUUUUUU}}UUUUUUUUUUUUUUUUUUUUUUUUUUUUUUUUUUUUUU}}UUUUUUUUUUUUUUUUUUUUUUUUUUUUUUUUUUUUUU}}UUUUUUUUUUUUUUUUUUUUUUUUUUUUUUUUUUUUUU}}UUUUUUUUUUUUUUUUUUUUUUUUUUUUUUUUUUUUUU}}UUUUUUUUUUUUUUUUUUUUUUUUUUUUUUUUUUUUUU}}UUUUUUUUUUUUUUUUUUUUUUUUUUUUUUUUUUUUUU}}UUUUUUUUUUUUUUUUUUUUUUUUUUUUUUUUUUUUUU}}UUUUUUUUUUUUUUUUUUUUUUUUUUUUUUUUUUUUUU}}UUUUUUUUUUUUUUUUUUUUUUUUUUUUUUUUUUUUUU}}UUUUUUUUUUUUUUUUUUUUUUUUUUUUUUUUUUUUUU}}UUUUUUUUUUUUUUUUUUUUUUUUUUUUUUUUUUUUUU}}UUUUUUUUUUUUUUUUUUUUUUUUUUUUUUUUUUUUUU}}UUUUUUUUUUUUUUUUUUUUUUUUUUUUUUUUUUUUUU}}UUUUUUUUUUUUUUUUUUUUUUUUUUUUUUUUUUUUUU}}UUUUUUUUUUUUUUUUUUUUUUUUUUUUUUUUUUUUUU}}UUUUUUUUUUUUUUUUUUUUUUUUUUUUUUUUUUUUUU}}UUUUUUUUUUUUUUUUUUUUUUUUUUUUUUUUUUUUUU}}UUUUUUUUUUUUUUUUUUUUUUUUUUUUUUUUUUUUUU}}UUUUUUUUUUUUUUUUUUUUUUUUUUUUUUUUUUUUUU}}UUUUUUUUUUUUUUUUUUUUUUUUUUUUUUUUUUUUUU}}UUUUUUUUUUUUUUUUUUUUUUUUUUUUUUUUUUUUUU}}UUUUUUUUUUUUUUUUUUUUUUUUUUUUUUUUUUUUUU}}UUUUUUUUUUUUUUUUUUUUUUUUUUUUUUUUUUUUUU}}UUUUUUUUUUUUUUUUUUUUUUUUUUUUUUUUUUUUUU}}UUUUUUUUUUUUUUUUUUU}}}}}}}}}}}}}}}}}}}}}}}}}}}}}}}}}}}}}}}}}}}}}}}}}}}}}}}}}}}}}}}}}}}}}}}}}}}}}}}}}}}}}}}}}}}}}}}}}}}}}}}}}}}}}}}}}}}}}}}}}}}}}}}}}}}}}}}}}}}}}}}}}}}}}}}}}}}}}}}}}}}}}}}}}}}}}}}}}}}}}}}}}}}}}}}}}}}}}}}}}}}}}}}}}}}}}}}}}}}}}}}}}}}}}}}}}}}}}}}}}}}}}}}}}}}}}}}}}}}}}}}}}}}}}}}}}}}}}}}}}}}}}}}}}}}}}}}}}}}}}}}}}}}}}}}}}}}}}}}}UUUUUUUUUUUUUUUUUUU}}UUUUUUUUUUUUUUUUUUUUUUUUUUUUUUUUUUUUUU}}UUUUUUUUUUUUUUUUUUUUUUUUUUUUUUUUUUUUUU}}UUUUUUUUUUUUUUUUUUUUUUUUUUUUUUUUUUUUUU}}UUUUUUUUUUUUUUUUUUUUUUUUUUUUUUUUUUUUUU}}UUUUUUUUUUUUUUUUUUUUUUUUUUUUUUUUUUUUUU}}UUUUUUUUUUUUUUUUUUUUUUUUUUUUUUUUUUUUUU}}UUUUUUUUUUUUUUUUUUUUUUUUUUUUUUUUUUUUUU}}UUUUUUUUUUUUUUUUUUUUUUUUUUUUUUUUUUUUUU}}UUUUUUUUUUUUUUUUUUUUUUUUUUUUUUUUUUUUUU}}UUUUUUUUUUUUUUUUUUUUUUUUUUUUUUUUUUUUUU}}UUUUUUUUUUUUUUUUUUUUUUUUUUUUUUUUUUUUUU}}UUUUUUUUUUUUUUUUUUUUUUUUUUUUUUUUUUUUUU}}UUUUUUUUUUUUUUUUUUUUUUUUUUUUUUUUUUUUUU}}UUUUUUUUUUUUUUUUUUUUUUUUUUUUUUUUUUUUUU}}UUUUUUUUUUUUUUUUUUUUUUUUUUUUUUUUUUUUUU}}UUUUUUUUUUUUUUUUUUUUUUUUUUUUUUUUUUUUUU}}UUUUUUUUUUUUUUUUUUUUUUUUUUUUUUUUUUUUUU}}UUUUUUUUUUUUUUUUUUUUUUUUUUUUUUUUUUUUUU}}UUUUUUUUUUUUUUUUUUUUUUUUUUUUUUUUUUUUUU}}UUUUUUUUUUUUUUUUUUUUUUUUUUUUUUUUUUUUUU}}UUUUUUUUUUUUUUUUUUUUUUUUUUUUUUUUUUUUUU}}UUUUUUUUUUUUUUUUUUUUUUUUUUUUUUUUUUUUUU}}UUUUUUUUUUUUUUUUUUUUUUUUUUUUUUUUUUUUUU}}UUUUUUUUUUUUUUUUUUUUUUUUUUUUUUUUUUUUUU}}UUUUUUUUUUUUUUUUUUUUUUUUUUUUUUUUUUUUUU}}UUUUUUUUUUUUUUUUUUUUUUUUUUUUUUUUUUUUUU}}UUUUUUUUUUUUUUUUUUUUUUUUUUUUUUUUUUUUUU}}UUUUUUUUUUUUUUUUUUUUUUUUUUUUUUUUUUUUUU}}UUUUUUUUUUUUUUUUUUUUUUUUUUUUUUUUUUUUUU}}UUUUUUUUUUUUUUUUUUUUUUUUUUUUUUUUUUUUUU}}UUUUUUUUUUUUUUUUUUUUUUUUUUUUUUUUUUUUUU}}UUUUUUUUUUUUUUUUUUUUUUUUUUUUUUUUUUUUUU}}UUUUUUUUUUUUUUUUUUUUUUUUUUUUUUUUUUUUUU}}UUUUUUUUUUUUUUUUUUUUUUUUUUUUUUUUUUUUUU}}UUUUUUUUUUUUUUUUUUUUUUUUUUUUUUUUUUUUUU}}UUUUUUUUUUUUUUUUUUUUUUUUUUUUUUUUUUUUUU}}UUUUUUUUUUUUUUUUUUUUUUUUUUUUUUUUUUUUUU}}UUUUUUUUUUUUUUUUUUUUUUUUUUUUUUUUUUUUUU}}UUUUUUUUUUUUUUUUUUUUUUUUUUUUUUUUUUUUUU}}UUUUUUUUUUUUUUUUUUUUUUUUUUUUUUUUUUUUUU}}UUUUUUUUUUUUUUUUUUUUUUUUUUUUUUUUUUUUUU}}UUUUUUUUUUUUUUUUUUUUUUUUUUUUUUUUUUUUUU}}UUUUUUUUUUUUUUUUUUUUUUUUUUUUUUUUUUUUUU}}UUUUUUUUUUUUUUUUUUUUUUUUUUUUUUUUUUUUUU}}UUUUUUUUUUUUUUUUUUUUUUUUUUUUUUUUUUUUUU}}UUUUUUUUUUUUUUUUUUUUUUUUUUUUUUUUUUUUUU}}UUUUUUUUUUUUUUUUUUUUUUUUUUUUUUUUUUUUUU}}UUUUUUUUUUUUUUUUUUUUUUUUUUUUUUUUUUUUUU}}UUUUUUUUUUUUUUUUUUUUUUUUUUUUUUUUUUUUUU}}UUUUUUUUUUUUUUUUUUUUUUUUUUUUUUUUUUUUUU}}UUUUUUUUUUUUUUUUUUUUUUUUUUUUUUUUUUUUUU}}UUUUUUUUUUUUUUUUUUUUUUUUUUUUUUUUUUUUUU}}UUUUUUUUUUUUUUUUUUUUUUUUUUUUUUUUUUUUUU}}UUUUUUUUUUUUUUUUUUUUUUUUUUUUUUUUUUUUUU}}UUUUUUUUUUUUUUUUUUUUUUUUUUUUUUUUUUUUUU}}UUUUUUUUUUUUUUUUUUUUUUUUUUUUUUUUUUUUUU}}UUUUUUUUUUUUUUUUUUUUUUUUUUUUUUUUUUUUUU}}UUUUUUUUUUUUUUUUUUUUUUUUUUUUUUUUUUUUUU}}UUUUUUUUUUUUUUUUUUUUUUUUUUUUUUUUUUUUUU}}UUUUUUUUUUUUUUUUUUUUUUUUUUUUUUUUUUUUUU}}UUUUUUUUUUUUUUUUUUUUUUUUUUUUUUUUUUUUUU}}UUUUUUUUUUUUUUUUUUUUUUUUUUUUUUUUUUUUUU}}UUUUUUUUUUUUUUUUUUUUUUUUUUUUUUUUUUUUUU}}UUUUUUUUUUUUUUUUUUUUUUUUUUUUUUUUUUUUUU}}UUUUUUUUUUUUUUUUUUUUUUUUUUUUUUUUUUUUUU}}UUUUUUUUUUUUUUUUUUUUUUUUUUUUUUUUUUUUUU}}UUUUUUUUUUUUUUUUUUUUUUUUUUUUUUUUUUUUUU}}UUUUUUUUUUUUUUUUUUUUUUUUUUUUUUUUUUUUUU}}UUUUUUUUUUUUUUUUUUUUUUUUUUUUUUUUUUUUUU}}UUUUUUUUUUUUUUUUUUUUUUUUUUUUUUUUUUUUUU}}UUUUUUUUUUUUUUUUUUUUUUUUUUUUUUUUUUUUUU}}UUUUUUUUUUUUUUUUUUUUUUUUUUUUUUUUUUUUUU}}UUUUUUUUUUUUUUUUUUUUUUUUUUUUUUUUUUUUUU}}UUUUUUUUUUUUUUUUUUUUUUUUUUUUUUUUUUUUUU}}UUUUUUUUUUUUUUUUUUUUUUUUUUUUUUUUUUUUUU}}UUUUUUUUUUUUUUUUUUUUUUUUUUUUUUUUUUUUUU}}UUUUUUUUUUUUUUUUUUUUUUUUUUUUUUUUUUUUUU}}UUUUUUUUUUUUUUUUUUUUUUUUUUUUUUUUUUUUUU}}UUUUUUUUUUUUUUUUUUUUUUUUUUUUUUUUUUUUUU}}UUUUUUUUUUUUUUUUUUUUUUUUUUUUUUUUUUUUUU}}UUUUUUUUUUUUUUUUUUUUUUUUUUUUUUUUUUUUUU}}UUUUUUUUUUUUUUUUUUUUUUUUUUUUUUUUUUUUUU}}UUUUUUUUUUUUUUUUUUUUUUUUUUUUUUUUUUUUUU}}UUUUUUUUUUUUUUUUUUUUUUUUUUUUUUUUUUUUUU}}UUUUUUUUUUUUUUUUUUUUUUUUUUUUUUUUUUUUUU}}UUUUUUUUUUUUUUUUUUUUUUUUUUUUUUUUUUUUUU}}UUUUUUUUUUUUUUUUUUUUUUUUUUUUUUUUUUUUUU}}UUUUUUUUUUUUUUUUUUUUUUUUUUUUUUUUUUUUUU}}UUUUUUUUUUUUUUUUUUUUUUUUUUUUUUUUUUUUUU}}UUUUUUUUUUUUUUUUUUUUUUUUUUUUUUUUUUUUUU}}UUUUUUUUUUUUUUUUUUUUUUUUUUUUUUUUUUUUUU}}UUUUUUUUUUUUUUUUUUUUUUUUUUUUUUUUUUUUUU}}UUUUUUUUUUUUUUUUUUUUUUUUUUUUUUUUUUUUUU}}UUUUUUUUUUUUUUUUUUUUUUUUUUUUUUUUUUUUUU}}UUUUUUUUUUUUUUUUUUUUUUUUUUUUUUUUUUUUUU}}UUUUUUUUUUUUUUUUUUUUUUUUUUUUUUUUUUUUUU}}UUUUUUUUUUUUUUUUUUUUUUUUUUUUUUUUUUUUUU}}UUUUUUUUUUUUUUUUUUUUUUUUUUUUUUUUUUUUUU}}UUUUUUUUUUUUUUUUUUUUUUUUUUUUUUUUUUUUUU}}UUUUUUUUUUUUUUUUUUUUUUUUUUUUUUUUUUUUUU}}UUUUUUUUUUUUUUUUUUUUUUUUUUUUUUUUUUUUUU}}UUUUUUUUUUUUUUUUUUUUUUUUUUUUUUUUUUUUUU}}UUUUUUUUUUUUUUUUUUUUUUUUUUUUUUUUUUUUUU}}UUUUUUUUUUUUUUUUUUUUUUUUUUUUUUUUUUUUUU}}UUUUUUUUUUUUUUUUUUUUUUUUUUUUUUUUUUUUUU}}UUUUUUUUUUUUUUUUUUUUUUUUUUUUUUUUUUUUUU}}UUUUUUUUUUUUUUUUUUUUUUUUUUUUUUUUUUUUUU}}UUUUUUUUUUUUUUUUUUUUUUUUUUUUUUUUUUUUUU}}UUUUUUUUUUUUUUUUUUUUUUUUUUUUUUUUUUUUUU}}UUUUUUUUUUUUUUUUUUUUUUUUUUUUUUUUUUUUUU}}UUUUUUUUUUUUUUUUUUUUUUUUUUUUUUUUUUUUUU}}UUUUUUUUUUUUUUUUUUUUUUUUUUUUUUUUUUUUUU}}UUUUUUUUUUUUUUUUUUUUUUUUUUUUUUUUUUUUUU}}UUUUUUUUUUUUUUUUUUUUUUUUUUUUUUUUUUUUUU}}UUUUUUUUUUUUUUUUUUUUUUUUUUUUUUUUUUUUUU}}UUUUUUUUUUUUUUUUUUUUUUUUUUUUUUUUUUUUUU}}UUUUUUUUUUUUUUUUUUUUUUUUUUUUUUUUUUUUUU}}UUUUUUUUUUUUUUUUUUUUUUUUUUUUUUUUUUUUUU}}UUUUUUUUUUUUUUUUUUUUUUUUUUUUUUUUUUUUUU}}UUUUUUUUUUUUUUUUUUUUUUUUUUUUUUUUUUUUUU}}UUUUUUUUUUUUUUUUUUUUUUUUUUUUUUUUUUUUUU}}UUUUUUUUUUUUUUUUUUUUUUUUUUUUUUUUUUUUUU}}UUUUUUUUUUUUUUUUUUUUUUUUUUUUUUUUUUUUUU}}UUUUUUUUUUUUUUUUUUUUUUUUUUUUUUUUUUUUUU}}UUUUUUUUUUUUUUUUUUUUUUUUUUUUUUUUUUUUUU}}UUUUUUUUUUUUUUUUUUUUUUUUUUUUUUUUUUUUUU}}UUUUUUUUUUUUUUUUUUUUUUUUUUUUUUUUUUUUUU}}UUUUUUUUUUUUUUUUUUUUUUUUUUUUUUUUUUUUUU}}UUUUUUUUUUUUUUUUUUUUUUUUUUUUUUUUUUUUUU}}UUUUUUUUUUUUUUUUUUUUUUUUUUUUUUUUUUUUUU}}UUUUUUUUUUUUUUUUUUUUUUUUUUUUUUUUUUUUUU}}UUUUUUUUUUUUUUUUUUUUUUUUUUUUUUUUUUUUUU}}UUUUUUUUUUUUUUUUUUUUUUUUUUUUUUUUUUUUUU}}UUUUUUUUUUUUUUUUUUUUUUUUUUUUUUUUUUUUUU}}UUUUUUUUUUUUUUUUUUUUUUUUUUUUUUUUUUUUUU}}UUUUUUUUUUUUUUUUUUUUUUUUUUUUUUUUUUUUUU}}UUUUUUUUUUUUUUUUUUUUUUUUUUUUUUUUUUUUUU}}UUUUUUUUUUUUUUUUUUUUUUUUUUUUUUUUUUUUUU}}UUUUUUUUUUUUUUUUUUUUUUUUUUUUUUUUUUUUUU}}UUUUUUUUUUUUUUUUUUUUUUUUUUUUUUUUUUUUUU}}UUUUUUUUUUUUUUUUUUUUUUUUUUUUUUUUUUUUUU}}UUUUUUUUUUUUUUUUUUUUUUUUUUUUUUUUUUUUUU}}UUUUUUUUUUUUUUUUUUUUUUUUUUUUUUUUUUUUUU}}UUUUUUUUUUUUUUUUUUUUUUUUUUUUUUUUUUUUUU}}UUUUUUUUUUUUUUUUUUUUUUUUUUUUUUUUUUUUUU}}UUUUUUUUUUUUUUUUUUUUUUUUUUUUUUUUUUUUUU}}UUUUUUUUUUUUUUUUUUUUUUUUUUUUUUUUUUUUUU}}UUUUUUUUUUUUUUUUUUUUUUUUUUUUUUUUUUUUUU}}UUUUUUUUUUUUUUUUUUUUUUUUUUUUUUUUUUUUUU}}UUUUUUUUUUUUUUUUUUUUUUUUUUUUUUUUUUUUUU}}UUUUUUUUUUUUUUUUUUUUUUUUUUUUUUUUUUUUUU}}UUUUUUUUUUUUUUUUUUU}}}}}}}}}}}}}}}}}}}}}}}}}}}}}}}}}}}}}}}}}}}}}}}}}}}}}}}}}}}}}}}}}}}}}}}}}}}}}}}}}}}}}}}}}}}}}}}}}}}}}}}}}}}}}}}}}}}}}}}}}}}}}}}}}}}}}}}}}}}}}}}}}}}}}}}}}}}}}}}}}}}}}}}}}}}}}}}}}}}}}}}}}}}}}}}}}}}}}}}}}}}}}}}}}}}}}}}}}}}}}}}}}}}}}}}}}}}}}}}}}}}}}}}}}}}}}}}}}}}}}}}}}}}}}}}}}}}}}}}}}}}}}}}}}}}}}}}}}}}}}}}}}}}}}}}}}}}}}}}}UUUUUUUUUUUUUUUUUUU}}UUUUUUUUUUUUUUUUUUUUUUUUUUUUUUUUUUUUUU}}UUUUUUUUUUUUUUUUUUUUUUUUUUUUUUUUUUUUUU}}UUUUUUUUUUUUUUUUUUUUUUUUUUUUUUUUUUUUUU}}UUUUUUUUUUUUUUUUUUUUUUUUUUUUUUUUUUUUUU}}UUUUUUUUUUUUUUUUUUUUUUUUUUUUUUUUUUUUUU}}UUUUUUUUUUUUUUUUUUUUUUUUUUUUUUUUUUUUUU}}UUUUUUUUUUUUUUUUUUUUUUUUUUUUUUUUUUUUUU}}UUUUUUUUUUUUUUUUUUUUUUUUUUUUUUUUUUUUUU}}UUUUUUUUUUUUUUUUUUUUUUUUUUUUUUUUUUUUUU}}UUUUUUUUUUUUUUUUUUUUUUUUUUUUUUUUUUUUUU}}UUUUUUUUUUUUUUUUUUUUUUUUUUUUUUUUUUUUUU}}UUUUUUUUUUUUUUUUUUUUUUUUUUUUUUUUUUUUUU}}UUUUUUUUUUUUUUUUUUUUUUUUUUUUUUUUUUUUUU}}UUUUUUUUUUUUUUUUUUUUUUUUUUUUUUUUUUUUUU}}UUUUUUUUUUUUUUUUUUUUUUUUUUUUUUUUUUUUUU}}UUUUUUUUUUUUUUUUUUUUUUUUUUUUUUUUUUUUUU}}UUUUUUUUUUUUUUUUUUUUUUUUUUUUUUUUUUUUUU}}UUUUUUUUUUUUUUUUUUUUUUUUUUUUUUUUUUUUUU}}UUUUUUUUUUUUUUUUUUUUUUUUUUUUUUUUUUUUUU}}UUUUUUUUUUUUUUUUUUUUUUUUUUUUUUUUUUUUUU}}UUUUUUUUUUUUUUUUUUUUUUUUUUUUUUUUUUUUUU}}UUUUUUUUUUUUUUUUUUUUUUUUUUUUUUUUUUUUUU}}UUUUUUUUUUUUUUUUUUUUUUUUUUUUUUUUUUUUUU}}UUUUUUUUUUUUUUUUUUUUUUUUUUUUUUUUUUUUUU}}UUUUUUUUUUUUUUUUUUUUUUUUUUUUUUUUUUUUUU}}UUUUUUUUUUUUUUUUUUUUUUUUUUUUUUUUUUUUUU}}UUUUUUUUUUUUUUUUUUUUUUUUUUUUUUUUUUUUUU}}UUUUUUUUUUUUUUUUUUUUUUUUUUUUUUUUUUUUUU}}UUUUUUUUUUUUUUUUUUUUUUUUUUUUUUUUUUUUUU}}UUUUUUUUUUUUUUUUUUUUUUUUUUUUUUUUUUUUUU}}UUUUUUUUUUUUUUUUUUUUUUUUUUUUUUUUUUUUUU}}UUUUUUUUUUUUUUUUUUUUUUUUUUUUUUUUUUUUUU}}UUUUUUUUUUUUUUUUUUUUUUUUUUUUUUUUUUUUUU}}UUUUUUUUUUUUUUUUUUUUUUUUUUUUUUUUUUUUUU}}UUUUUUUUUUUUUUUUUUUUUUUUUUUUUUUUUUUUUU}}UUUUUUUUUUUUUUUUUUUUUUUUUUUUUUUUUUUUUU}}UUUUUUUUUUUUUUUUUUUUUUUUUUUUUUUUUUUUUU}}UUUUUUUUUUUUUUUUUUUUUUUUUUUUUUUUUUUUUU}}UUUUUUUUUUUUUUUUUUUUUUUUUUUUUUUUUUUUUU}}UUUUUUUUUUUUUUUUUUUUUUUUUUUUUUUUUUUUUU}}UUUUUUUUUUUUUUUUUUUUUUUUUUUUUUUUUUUUUU}}UUUUUUUUUUUUUUUUUUUUUUUUUUUUUUUUUUUUUU}}UUUUUUUUUUUUUUUUUUUUUUUUUUUUUUUUUUUUUU}}UUUUUUUUUUUUUUUUUUUUUUUUUUUUUUUUUUUUUU}}UUUUUUUUUUUUUUUUUUUUUUUUUUUUUUUUUUUUUU}}UUUUUUUUUUUUUUUUUUUUUUUUUUUUUUUUUUUUUU}}UUUUUUUUUUUUUUUUUUUUUUUUUUUUUUUUUUUUUU}}UUUUUUUUUUUUUUUUUUUUUUUUUUUUUUUUUUUUUU}}UUUUUUUUUUUUUUUUUUUUUUUUUUUUUUUUUUUUUU}}UUUUUUUUUUUUUUUUUUUUUUUUUUUUUUUUUUUUUU}}UUUUUUUUUUUUUUUUUUUUUUUUUUUUUUUUUUUUUU}}UUUUUUUUUUUUUUUUUUUUUUUUUUUUUUUUUUUUUU}}UUUUUUUUUUUUUUUUUUUUUUUUUUUUUUUUUUUUUU}}UUUUUUUUUUUUUUUUUUUUUUUUUUUUUUUUUUUUUU}}UUUUUUUUUUUUUUUUUUUUUUUUUUUUUUUUUUUUUU}}UUUUUUUUUUUUUUUUUUUUUUUUUUUUUUUUUUUUUU}}UUUUUUUUUUUUUUUUUUUUUUUUUUUUUUUUUUUUUU}}UUUUUUUUUUUUUUUUUUUUUUUUUUUUUUUUUUUUUU}}UUUUUUUUUUUUUUUUUUUUUUUUUUUUUUUUUUUUUU}}UUUUUUUUUUUUUUUUUUUUUUUUUUUUUUUUUUUUUU}}UUUUUUUUUUUUUUUUUUUUUUUUUUUUUUUUUUUUUU}}UUUUUUUUUUUUUUUUUUUUUUUUUUUUUUUUUUUUUU}}UUUUUUUUUUUUUUUUUUUUUUUUUUUUUUUUUUUUUU}}UUUUUUUUUUUUUUUUUUUUUUUUUUUUUUUUUUUUUU}}UUUUUUUUUUUUUUUUUUUUUUUUUUUUUUUUUUUUUU}}UUUUUUUUUUUUUUUUUUUUUUUUUUUUUUUUUUUUUU}}UUUUUUUUUUUUUUUUUUUUUUUUUUUUUUUUUUUUUU}}UUUUUUUUUUUUUUUUUUUUUUUUUUUUUUUUUUUUUU}}UUUUUUUUUUUUUUUUUUUUUUUUUUUUUUUUUUUUUU}}UUUUUUUUUUUUUUUUUUUUUUUUUUUUUUUUUUUUUU}}UUUUUUUUUUUUUUUUUUUUUUUUUUUUUUUUUUUUUU}}UUUUUUUUUUUUUUUUUUUUUUUUUUUUUUUUUUUUUU}}UUUUUUUUUUUUUUUUUUUUUUUUUUUUUUUUUUUUUU}}UUUUUUUUUUUUUUUUUUUUUUUUUUUUUUUUUUUUUU}}UUUUUUUUUUUUUUUUUUUUUUUUUUUUUUUUUUUUUU}}UUUUUUUUUUUUUUUUUUU