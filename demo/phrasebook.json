{
  "languages": {
    "en": {"name": "English", "numbers": [{"form": "one", "from": 1, "to": 1}], "respect": "nobody", "is_fallback": true},
    "fr": {"name": "français", "numbers": [{"form": "one", "from": 0, "to": 1}], "respect": {"older_by": 6}, "is_fallback": true},
    "yo": {"name": "Yorùbá", "numbers": [], "respect": {"older_by": 2}, "is_fallback": false}
  },
  "entries": [
    {
      "id": "lion",
      "entry": {"kind": "animal"},
      "wordings": {
        "en": [{"number": "one", "text": "lion"}, {"number": "other", "text": "lions"}],
        "fr": [{"number": "one", "text": "lion"}, {"number": "other", "text": "lions"}],
        "yo": [{"text": "kìnnìún"}]
      }
    },
    {
      "id": "cat",
      "entry": {"kind": "animal"},
      "wordings": {
        "en": [{"number": "one", "text": "cat"}, {"number": "other", "text": "cats"}],
        "fr": [{"number": "one", "text": "chat"}, {"number": "other", "text": "chats"}],
        "yo": [{"text": "ológbò"}]
      }
    },
    {
      "id": "pig",
      "entry": {"kind": "animal"},
      "wordings": {
        "en": [{"number": "one", "text": "pig"}, {"number": "other", "text": "pigs"}],
        "fr": [{"number": "one", "text": "cochon"}, {"number": "other", "text": "cochons"}],
        "yo": [{"text": "ẹlẹ́dẹ̀"}]
      }
    },
    {
      "id": "dragon",
      "entry": {"kind": "animal"},
      "wordings": {
        "en": [{"number": "one", "text": "dragon"}, {"number": "other", "text": "dragons"}],
        "fr": [{"number": "one", "text": "dragon"}, {"number": "other", "text": "dragons"}]
      }
    },
    {
      "id": "big",
      "entry": {"kind": "animal", "slots": [{"name": "animal", "kinds": ["animal"], "agrees": true}]},
      "wordings": {
        "en": [{"text": "big {animal}"}],
        "fr": [{"number": "one", "text": "grand {animal}"}, {"number": "other", "text": "grands {animal}"}],
        "yo": [{"text": "{animal} ńlá"}]
      }
    },
    {
      "id": "one",
      "entry": {"kind": "number", "count": 1},
      "wordings": {
        "en": [{"text": "one"}],
        "fr": [{"text": "un"}],
        "yo": [{"text": "kan"}]
      }
    },
    {
      "id": "two",
      "entry": {"kind": "number", "count": 2},
      "wordings": {
        "en": [{"text": "two"}],
        "fr": [{"text": "deux"}],
        "yo": [{"text": "méjì"}]
      }
    },
    {
      "id": "some",
      "entry": {"kind": "group", "slots": [{"name": "count", "kinds": ["number"], "agrees": true}, {"name": "animal", "kinds": ["animal"], "agrees": true}]},
      "wordings": {
        "en": [{"text": "{count} {animal}"}],
        "fr": [{"text": "{count} {animal}"}],
        "yo": [{"text": "{animal} {count}"}]
      }
    },
    {
      "id": "brave",
      "entry": {"kind": "nickname", "slots": [{"name": "animal", "kinds": ["animal"]}]},
      "wordings": {
        "en": [{"text": "brave {animal}"}],
        "fr": [{"text": "{animal} courageux"}],
        "yo": [{"text": "{animal} onígboyà"}]
      }
    },
    {
      "id": "i-saw",
      "entry": {"kind": "news", "opens": true, "slots": [{"name": "group", "kinds": ["group"]}]},
      "wordings": {
        "en": [{"text": "I saw {group}"}],
        "fr": [{"text": "j'ai vu {group}"}],
        "yo": [{"text": "mo rí {group}"}]
      }
    },
    {
      "id": "dancing",
      "entry": {"kind": "news", "opens": true, "slots": [{"name": "group", "kinds": ["group"], "agrees": true}]},
      "wordings": {
        "en": [{"number": "one", "text": "{group} is dancing"}, {"number": "other", "text": "{group} are dancing"}],
        "fr": [{"number": "one", "text": "{group} danse"}, {"number": "other", "text": "{group} dansent"}],
        "yo": [{"text": "{group} ń jó"}]
      }
    },
    {
      "id": "you-are",
      "entry": {"kind": "remark", "opens": true, "answers": ["remark"], "slots": [{"name": "animal", "kinds": ["animal"]}]},
      "wordings": {
        "en": [{"text": "you are a {animal}"}],
        "fr": [{"address": "familiar", "text": "tu es un {animal}"}, {"address": "respectful", "text": "vous êtes un {animal}"}],
        "yo": [{"address": "familiar", "text": "{animal} ni ọ́"}, {"address": "respectful", "text": "{animal} ni yín"}]
      }
    },
    {
      "id": "i-think",
      "entry": {"kind": "thought", "opens": true, "slots": [{"name": "thought", "kinds": ["news", "remark"]}]},
      "wordings": {
        "en": [{"text": "I think {thought}"}],
        "fr": [{"text": "à mon avis, {thought}"}],
        "yo": [{"text": "mo rò pé {thought}"}]
      }
    },
    {
      "id": "and",
      "entry": {"kind": "story", "opens": true, "slots": [{"name": "first", "kinds": ["news", "remark", "thought", "story"]}, {"name": "second", "kinds": ["news", "remark", "thought", "story"]}]},
      "wordings": {
        "en": [{"text": "{first} and {second}"}],
        "fr": [{"text": "{first} et {second}"}],
        "yo": [{"text": "{first}, àti pé {second}"}]
      }
    },
    {
      "id": "how-are-you",
      "entry": {"kind": "greeting", "opens": true},
      "wordings": {
        "en": [{"text": "how are you?"}],
        "fr": [{"address": "familiar", "text": "comment vas-tu ?"}, {"address": "respectful", "text": "comment allez-vous ?"}],
        "yo": [{"address": "familiar", "text": "ṣé o wà dáadáa?"}, {"address": "respectful", "text": "ṣé ẹ wà dáadáa?"}]
      }
    },
    {
      "id": "fine",
      "entry": {"kind": "answer", "answers": ["greeting"]},
      "wordings": {
        "en": [{"text": "I'm fine, thank you"}],
        "fr": [{"text": "je vais bien, merci"}],
        "yo": [{"address": "familiar", "text": "mo wà dáadáa, o ṣé"}, {"address": "respectful", "text": "mo wà dáadáa, ẹ ṣé"}]
      }
    },
    {
      "id": "wow",
      "entry": {"kind": "cheer", "answers": ["news", "answer"]},
      "wordings": {
        "en": [{"text": "that's great!"}],
        "fr": [{"text": "c'est super !"}],
        "yo": [{"text": "ó dára gan-an!"}]
      }
    }
  ]
}
