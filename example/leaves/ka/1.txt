leaf ka:1
a blank
b.1 ༄༅། །སངས་རྒྱས་ཆོས་དང་ཚོགས་ཀྱི་མཆོག་རྣམས་ལ། །བྱང་ཆུབ་བར་དུ་བདག་ནི་སྐྱབས་སུ་མཆི། །བདག་གིས་སྦྱིན་སོགས་
b.2 བགྱིས་པའི་བསོད་ནམས་ཀྱིས། །འགྲོ་ལ་ཕན་ཕྱིར་སངས་རྒྱས་འགྲུབ་པར་ཤོག །། ༄༅། །རྒྱ་གར་སྐད་དུ། བྷ་ག་བ་ཏཱི་
note b.1 {སྐྱབས་སུ་མཆི} ལན་གསུམ།
