expect names_of([]) == "nobody"
expect names_of([:adler]) == "Miss Adler"
expect names_of([:mam, :pia]) == "Mam and Pia"
expect names_of([:mam, :pia, :runa]) == "Mam, Pia and Runa"
