# Fan Club Phrase Chat

An HTTP chat service where children build messages from approved phrases, and each friend reads
them in their own language.
